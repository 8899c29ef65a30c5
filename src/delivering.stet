// How `write` and `suggest` end: by saving what they made, and telling the restorer about it.
import cli
import io
import ./file_kinds { Kind, is_of_kind }
import ./messages
import ./ordering { Step }
import ./saving
import ./streams { check_apart, standard_error, standard_output, was_apart }
import ./suggesting { Suggestion }
import ./tracing { Unfinished }

// A file to save, and what to say about it on standard error and on standard output.
pub data Delivery { kind: Kind, contents: [u8], unfinished: [Unfinished], listing: Listing }

// A recipe may have millions of steps, so each line is only worded as it's printed.
pub type Listing = nothing | steps([Step]) | sources([Suggestion])

spec fn Listing.size(self) -> Int {
  match self {
    :nothing => 0
    :steps(steps) => steps.size
    :sources(sources) => sources.size
  }
}

spec fn Listing.has_line(self, at: Int, text: Str) -> Bool {
  match self {
    :nothing => false
    :steps(steps) => steps.get(at) is some(step) and text == messages.describe_step(step)
    :sources(sources) => {
      sources.get(at) is some(source) and text == messages.describe_suggestion(source)
    }
  }
}

// Returns the exit code. `clash` is the reason to give if the output is a stream that's printed to.
pub fn deliver(out: cli.File, delivery: Delivery, inputs: [cli.File], clash: Str) -> u8 {
  proved require is_of_kind(delivery.contents, delivery.kind)
  claim before io.save(path, bytes, _) { path == out.path() and bytes == delivery.contents }
  claim never uses files except [files.read, io.save]

  // Each unfinished repair and each line is printed once and in order, and nothing else is.
  claim before io.print_error(message) {
    delivery.unfinished.get(io.print_error.calls.size) is some(repair)
      and message == messages.describe_unfinished(repair)
  }

  claim before Console.print(text) { delivery.listing.has_line(Console.print.calls.size, text) }
  claim if succeeds {
    io.save returned _
      and io.print_error.calls.size == delivery.unfinished.size
      and Console.print.calls.size == delivery.listing.size()
      and result == if delivery.unfinished.is_empty() { 0 } else { 1 }
  }

  // A print only fills a buffer, so there's no success until the system has taken every line.
  claim if succeeds {
    after Console.print(_) returned _ { Stdout.flush returned :done }
  }

  // Nothing is printed into the output.
  claim before Console.print(_) { was_apart(out.path(), standard_output()) }
  claim before io.print_error(_) { was_apart(out.path(), standard_error()) }

  Delivery { kind, contents, unfinished, listing } = delivery
  if listing is not :nothing { check_apart(out, standard_output(), clash) }
  if not unfinished.is_empty() { check_apart(out, standard_error(), clash) }
  saving.save(out, kind, contents, inputs)
  for done, repair in unfinished {
    invariant io.print_error.calls.size == done

    io.print_error(messages.describe_unfinished(repair))
  }

  match listing {
    :nothing => {}
    :steps(steps) => for done, step in steps {
      invariant Console.print.calls.size == done

      Console.print(messages.describe_step(step))
    }
    :sources(sources) => for done, source in sources {
      invariant Console.print.calls.size == done

      Console.print(messages.describe_suggestion(source))
    }
  }

  if listing is not :nothing { streams.flush_output() }
  if unfinished.is_empty() { 0 } else { 1 }
}
