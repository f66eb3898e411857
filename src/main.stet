// tooclose --rules FILE --class N... [--client OWNER]... [--deep] NAME...
//
// Screens proposed brand names against two trademark registers, and prints a shortlist for a
// lawyer. NATIONAL_REGISTER_URL and INTERNATIONAL_REGISTER_URL say where the registers are.
import cli
import io
import system
import web
import ./input { Options, prepare }
import ./screening { screen }

fn main() -> u8 {
  // The names are screened at most once, and as the command line asked.
  claim screen.calls.size <= 1
  claim never uses web.Http except [screen]
  claim before screen(job) {
    any prepare(options, _) returned ready {
      cli.read<Options> returned options and identical(ready, job)
    }
  }

  claim screen called or cli.read<Options> failed _ or prepare failed _

  // It prints just the report, or gives 3 if it can't. A report with any gap never gives 0.
  claim never uses files except [files.read]
  claim never uses programs
  claim (result == 3 and io.write_stdout failed _) or every screen(_) returned outcome {
    io.printed() == outcome.0.bytes and result == if outcome.1 { 0 } else { 1 }
  }

  // A name that was refused never passes for one that was screened.
  claim if prepare failed _ { result == 2 }

  options = cli.read<Options>("tooclose") catch e { return cli.report(e) }
  job = prepare(options, Env.args()) catch e {
    return io.report(2, "tooclose: {system.unquoted_line(e.message)}")
  }

  (text, is_all_checked) = screen(job)
  io.write_stdout(text) catch e { return io.report(3, "tooclose: the report was lost: {e}") }

  if is_all_checked { 0 } else { 1 }
}
