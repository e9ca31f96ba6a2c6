import bytes
import json
import random
import ./model
import ./names { Name }
import ./samples
import ./uploads { Upload }

test "parts in any order make the build that one upload would, with the same chains" {
  for seed in 0..500 {
    var rng = random.new(u64(seed))
    whole = model.random_revision(edit rng, model.random_upload(edit rng))
    parts = model.random_parts(edit rng, whole)
    var graph = uploads.read(parts[0]), as_one = copy parts[0]
    for sent in parts[1..] {
      :grown(grown, _) =
        add_part(graph, Locations(), uploads.read(sent)) else panic("a part was refused")
      graph = grown
      as_one = model.with_part(as_one, sent)

      // A PUT compares the saved bytes, so the order of everything has to match too.
      expect bytes.encode(graph) == bytes.encode(uploads.read(as_one))
    }

    expect model.open_chains(as_one, []) == model.open_chains(whole, [])
  }
}

test "a part is added, taken for a retry or refused just as the model says" {
  var seen = Set<model.PartAnswer>()
  for seed in 0..2000 {
    var rng = random.new(u64(seed))
    whole = model.random_revision(edit rng, model.random_upload(edit rng))
    build = model.random_part(edit rng, whole, copy whole.platforms.first_items(1 + rng.below(4)))
    sent = model.random_attempt(edit rng, whole)
    answer: model.PartAnswer = match add_part(
      uploads.read(build),
      Locations(),
      uploads.read(sent),
    ) {
      :grown(_, _) => :added
      :retry => :retry
      :has_platform => :has_platform
      :over(_) => panic("a small build is within the limits")
      :slow_differs(name) => {
        expect name == sent.functions[0].name
        :slow_differs
      }
    }

    expect answer == model.answer_to_part(build, sent)
    seen.add(answer)
  }

  expect seen.size == model.PartAnswer.all.size
}

fn graph_on(platforms: List<Name>, lines: [Str]) -> CallGraph {
  uploads.read(Upload { ..samples.upload_of(lines), platforms })
}

// test/large_parts.py has the other limits.
test "a part may bring a build to 16 platforms, and no more" {
  build = graph_on(List.filled_by(15, n => Name("p{n}")), ["interface:click"])
  expect add_part(build, Locations(), graph_on(["linux"], ["interface:click"])) is :grown(_, _)
  expect add_part(build, Locations(), graph_on(["linux", "macos"], ["interface:click"]))
    is :over(:platforms)
  expect add_part(build, Locations(), graph_on(["p0", "linux", "macos"], ["interface:click"]))
    is :has_platform
}

test "a build's size is that of its shortest upload, if no entry or call lists its platforms" {
  for seed in 0..200 {
    var rng = random.new(u64(seed))
    var upload = model.random_upload(edit rng)
    graph = uploads.read(upload)
    for edit entry in upload.entries { entry.platforms = none }
    for edit call in upload.calls { call.platforms = none }
    upload.entries = Set.of(upload.entries).keys()
    upload.calls = Set.of(upload.calls).keys()
    var locations = Locations()
    locations.add(graph)
    expect written_size(graph, locations) == json.encode(upload).replace(`,"via":"direct"`, "").size
  }
}

test "each of a function's different locations counts once toward a build's size" {
  var build = graph_on(["p"], ["interface:click"]), locations = Locations(), sizes = List<Int>()
  for at, location in ["a.c:1", "a.c:1", "b.c:22", "a.c:1", "b.c:22"] {
    var sent = graph_on([Name("p{at}")], ["interface:click"])
    sent.functions["click"].location = Symbol(location)
    :grown(whole, all) = add_part(build, locations, sent) else panic("a part was refused")
    sizes.push(written_size(whole, all) - written_size(whole, Locations()))
    (build, locations) = (whole, all)
  }

  (one, both) = (`,"location":"a.c:1"`.size, `,"location":"a.c:1","location":"b.c:22"`.size)
  expect sizes == [one, one, both, both, both]
}
