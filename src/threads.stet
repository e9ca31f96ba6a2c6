// How the thread changes along a chain of calls, and when slow work there freezes the window.
import json { Json }

// How a call reaches the function that it calls.
// - direct: on the caller's own thread.
// - background: on another thread, while the caller carries on.
// - background_wait: on another thread, while the caller waits for the result.
// - interface: on the interface thread. It makes no difference whether the caller waits.
pub type Handoff = direct | background | background_wait | interface
pub Handoff is Json

// Where a function runs. `awaited` is a background thread that the interface thread is waiting for,
// either itself or through other threads.
pub type Thread = interface | awaited | background
pub Thread is Json

pub fn Thread.holds_window(self) -> Bool { self != :background }

pub table thread_after(caller: Thread, via: Handoff) -> Thread {
  _                      | :direct          => caller
  _                      | :interface       => :interface
  _                      | :background      => :background
  :interface or :awaited | :background_wait => :awaited
  :background            | :background_wait => :background
}

// The rule, without carrying a thread along: the window is held at the end of a chain if one of its
// calls put the work on the interface thread, and no later one handed it off without waiting.
pub spec fn ends_holding_window(handoffs: [Handoff]) -> Bool {
  any start in 0..handoffs.size {
    handoffs[start] == :interface
      and every later in start..handoffs.size { handoffs[later] != :background }
  }
}

// Returns the thread that each function of a chain runs on. A chain's first handoff is its entry's,
// which is treated as a call from a thread that nothing waits for.
pub fn threads_along(handoffs: [Handoff]) -> List<Thread> {
  claim result.size == handoffs.size
  claim every at, thread in result {
    thread.holds_window() == ends_holding_window(handoffs[..at + 1])
  }

  var threads = List<Thread>(), thread = Thread.background
  for at, via in handoffs {
    // The thread that's carried along says all that the rule needs to know of the earlier steps.
    invariant thread.holds_window() == ends_holding_window(handoffs[..at])

    thread = thread_after(thread, via)
    threads.push(thread)
  }

  threads
}

test "the thread is carried along a chain" {
  expect threads_along([:interface, :direct, :background_wait, :direct, :background_wait])
    == [:interface, :interface, :awaited, :awaited, :awaited]
  expect threads_along([:interface, :background, :background_wait, :direct, :interface])
    == [:interface, :background, :background, :background, :interface]
  expect threads_along([:interface, :background_wait, :background])
    == [:interface, :awaited, :background]
}
