import bytes
import random
import ./model

test "parts in any order make the build that one upload would, with the same chains" {
  for seed in 0..500 {
    var rng = random.new(u64(seed))
    whole = model.random_revision(edit rng, model.random_upload(edit rng))
    parts = model.random_parts(edit rng, whole)
    var graph = uploads.read(parts[0]), as_one = copy parts[0]
    for sent in parts[1..] {
      graph = merged(graph, uploads.read(sent))
      as_one = model.with_part(as_one, sent)

      // A PUT compares the saved bytes, so the order of everything has to match too.
      expect bytes.encode(graph) == bytes.encode(uploads.read(as_one))
    }

    expect model.open_chains(as_one, []) == model.open_chains(whole, [])
  }
}
