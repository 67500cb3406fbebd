import cli
import io
import system
import ./playback { play }
import ./report/report { render }
import ./script { ScriptError, max_servers, parse }

type Heirs = Int where 1 <= it <= max_servers

// Plays a script of writes and crashes on a simulated cluster, and reports on each recovery. With
// no SCRIPT, it reads standard input. It exits with 1 if any table stays closed.
data Options {
  script: cli.File?,
  heirs: Heirs?,  // plan for at most N heirs, whatever the script says
  seed: Int?,     // use this random seed, whatever the script says
}

Options is cli.Cli { script as "SCRIPT" }

data Finished { report: Text, is_all_open: Bool }

fn run(options: Options) -> Finished {
  source = io.reader_or_stdin(options.script?.path()).read_all()
  var script = parse(source.utf8_lossy())
  if options.heirs is some(heirs) { script.config.policy.heirs = heirs }
  if options.seed is some(seed) { script.config.seed = seed }

  played = play(script)
  Finished { report: render(played, script.tables), is_all_open: played.is_all_open() }
}

fn main() -> u8 {
  options = cli.read<Options>("recover") catch e { return cli.report(e) }
  finished = run(options) catch e {
    return match e {
      ScriptError(mistake) => {
        io.report(2, "recover: line {mistake.line}: {system.unquoted_line(mistake.message)}")
      }
      io.Error(reason) => io.report(2, "recover: {reason}")
    }
  }

  io.with_stdout(add => add(finished.report)) catch e {
    return io.report(3, "recover: the report is incomplete: {e}")
  }

  if finished.is_all_open { 0 } else { 1 }
}
