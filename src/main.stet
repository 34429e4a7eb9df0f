// waterfall FILE
//
// Shows one request's trace on the terminal until the user quits.
import cli
import io
import screen_io { ScreenIo }
import terminal
import extra/term_ui as ui
import ./analysis { Analysis }
import ./app { App }
import ./demo
import ./trace_file { Chosen }
import ./view { Viewer }

// Shows one request's trace as a waterfall.
data Options {
  file: cli.File?,  // a trace in OpenTelemetry's or Jaeger's JSON
  trace_id: Text?,  // show this trace, and not the file's slowest
  demo: Bool,       // show a made-up request that took nine seconds
}
  where (file is none) == demo, "give either a FILE or --demo",
    not (demo and trace_id is not none), "--trace needs a FILE"

Options is cli.Cli { file as "FILE", trace_id as "--trace ID" }

// How long the program has to finish after a signal such as SIGTERM.
const time_to_stop = 5s

fn load(options: Options) -> Chosen {
  file = options.file else return Chosen { spans: demo.spans(), trace_count: 1 }
  trace_file.read(io.read(file.path()), options.trace_id)
}

// Takes over the terminal, runs the view until it ends, and then puts the terminal back.
fn run_on_screen(edit viewer: Viewer) -> ui.Ending {
  (ending, received) = terminal.full_screen(time_to_stop, screen => with ScreenIo = screen.io() {
    ui.run(
      edit viewer,
      ui.Options { uses_mouse: false },
      (edit draft, edit provider) => with ui.View = edit provider { view.show(edit draft) },
    )
  })

  // If a signal stopped the program, it exits by that signal once main has returned.
  if received is some(signal) { Signals.exit_with_signal(signal) }
  ending
}

fn main() -> u8 {
  options = cli.read<Options>("waterfall") catch e { return cli.report(e) }
  chosen = load(options) catch e { return io.report(1, "waterfall: can't read the trace: {e}") }

  var viewer = Viewer { app: App.new(Analysis.of(chosen.spans), chosen.trace_count) }
  ending = run_on_screen(edit viewer) catch e {
    return io.report(1, "waterfall: can't use the terminal: {e}")
  }

  match ending {
    :quit => 0
    :interrupted => 130  // as a shell reports Ctrl-C
  }
}
