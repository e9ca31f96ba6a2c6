import ./samples { chain_of, graph_of }

const everything = Wanted { platforms: [0, 1], causes: 100, chains: 100 }

// Each chain of a report, as in "interface:click save write @linux,windows".
fn lines_of(report: Report) -> List<Text> {
  report.causes.flat_map(cause => cause.chains.map(chain => {
    words = chain.steps.map(step => if step.via == :direct {
      "{step.function}"
    } else {
      "{step.via.name}:{step.function}"
    })

    "{words.join(" ")} @{chain.platforms.join(",")}"
  }))
}

fn found_in(lines: [Str], excused_on_both: [Str] = []) -> List<Text> {
  var excused = Excused()
  for text in excused_on_both {
    for platform in ["linux", "windows"] { excused.add(chain_of(text), platform) }
  }

  lines_of(report(graph_of(lines), excused, everything))
}

test "a chain isn't pieced together from two platforms' calls" {
  expect found_in(["interface:click", "click save @linux", "save write @windows"]) == []
  expect found_in(["interface:click", "click save @linux", "save write"])
    == ["interface:click save write @linux"]
}

test "a handoff ends the danger, even if the background thread then waits for another" {
  expect found_in(["interface:click", "click background:save", "save background_wait:write"]) == []
  expect found_in(["interface:click", "click background_wait:save", "save background:write"]) == []
  expect found_in(["background:sync", "sync fetch"]) == []
}

test "waiting for the result keeps the danger, through any number of threads" {
  expect found_in(["interface:click", "click background_wait:save", "save background_wait:write"])
    == ["interface:click background_wait:save background_wait:write @linux,windows"]
}

test "work that's handed back to the interface thread is a danger again" {
  expect found_in([
    "background:sync",
    "sync fetch",
    "sync interface:redraw @windows",
    "redraw write",
  ]) == ["background:sync interface:redraw write @windows"]
}

test "a function that's safe on one thread is still followed on the other" {
  expect found_in([
    "interface:click",
    "click background:save",
    "click menu",
    "menu save",
    "save write",
  ]) == ["interface:click menu save write @linux,windows"]
}

test "chains are grouped by slow function, shortest first, even through another slow function" {
  expect found_in([
    "interface:click",
    "click save",
    "save write",
    "click write @windows",
    "write fetch @linux",
  ])
    == [
      "interface:click save write fetch @linux",
      "interface:click write @windows",
      "interface:click save write @linux,windows",
    ]
}

test "an entry may be slow itself" {
  expect found_in(["interface:write"]) == ["interface:write @linux,windows"]
}

test "excusing the shortest chain shows the next, even if it has the same first and last calls" {
  lines = ["interface:click", "click save", "save write", "click menu", "menu save"]
  expect found_in(lines, ["interface:click save write"])
    == ["interface:click menu save write @linux,windows"]
}

test "a chain through recursion can be excused" {
  lines = ["interface:click", "click save", "save save", "save menu", "menu save", "save write"]
  expect found_in(lines, ["interface:click save write"]) == []
}
