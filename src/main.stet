// prune-exclusions EXCLUSIONS LISTING PROTECTED [-o FILE] [-0] [--narrow] [--keep PATTERN]...
//
// Reads the three files, has fnmatch match the patterns, and prints what it proposes.
import cli
import io
import system
import ./completeness { are_complete }
import ./exclusions { LineIndex, Pattern }
import ./matching
import ./paths { Entry, Separator }
import ./pins
import ./proposal { Proposal }
import ./report { Report }

// Shortens a list of backup exclusions, and exposes the patterns that catch protected files.
data Options {
  exclusions: cli.File,     // the patterns, one on each line
  listing: cli.File,        // the machine's files
  protected: cli.File,      // the files and folders that must always be saved
  out: cli.File?,           // where to write the proposed list
  null: Bool,               // the listing's paths end with zero bytes, as from find -print0
  narrow: Bool,             // replace each dangerous pattern with narrower lines
  keep: List<cli.AnyText>,  // pin the first line with this text, so that it isn't dropped
}

Options is cli.Cli {
  exclusions as "EXCLUSIONS",
  listing as "LISTING",
  protected as "PROTECTED",
  out as "-o --out",
  null as "-0 --null",
  keep as "--keep PATTERN"
}

// The only change that's ever made to a file is one save, to --out, once that has been found not to
// be any of the inputs, or the place where the report goes.
claim never uses files except [files.read, io.save_or_print]

claim before io.save_or_print(target, _) {
  not io.save_or_print called and any cli.read<Options>(_, _, _, _, _) returned options {
    options.out is some(out)
      and target == out.path()
      and io.is_same_file(out.path(), options.exclusions.path()) returned false
      and io.is_same_file(out.path(), options.listing.path()) returned false
      and io.is_same_file(out.path(), options.protected.path()) returned false
      and io.is_same_file(out.path(), standard_output()) returned false
  }
}

// These are functions because a claim can't write out a path.
fn standard_output() -> Path { "/dev/stdout" }
fn null_device() -> Path { "/dev/null" }

type Failure { message: Text }

fn read_file(file: cli.File) -> List<u8> { io.reader(file.path()).read_all() }

// Reading a pipe uses it up, so a second input would find it empty, and might protect nothing.
fn refuse_shared_pipe(first: cli.File, second: cli.File) {
  is_pipe = io.stat(first.path())?.kind is some(:pipe | :socket)
  if is_pipe and io.is_same_file(first.path(), second.path()) {
    fail Failure {
      message: "{first.text()} and {second.text()} are the same pipe, which can only be read once",
    }
  }
}

fn read_patterns(file: cli.File) -> List<Pattern> {
  claim if succeeds {
    any read_file(from) returned list { from == file and exclusions.is_list_of(list, result) }
  }

  list = read_file(file)
  exclusions.parse(list) catch e {
    fail Failure { message: "{file.text()}: line {e.number}: {e.problem.message}" }
  }
}

fn read_paths(file: cli.File, separator: Separator) -> List<Entry> {
  claim if succeeds {
    any read_file(from) returned list { from == file and paths.is_list_of(list, separator, result) }
  }

  list = read_file(file)
  paths.parse(list, separator) catch e {
    fail Failure { message: "{file.text()}: {separator.noun} {e.number}: {e.problem.message}" }
  }
}

// Returns the bytes that were typed after each --keep, which needn't be UTF-8.
fn Options.pinned_texts(self) -> List<List<u8>> {
  @keep.map(argument => system.raw_name_bytes(argument.text()))
}

fn find_pinned(patterns: [Pattern], options: Options) -> List<LineIndex> {
  claim if succeeds { pins.are_named(patterns, options.pinned_texts(), result) }

  pins.find(patterns, options.pinned_texts()) catch e {
    fail Failure {
      message: match e {
        :blank(text) => "--keep '{report.printable(text)}': the pattern can't be blank"
        :no_such_line(text) =>
          "--keep '{report.printable(text)}': no line of {options.exclusions.text()} has that text"
      },
    }
  }
}

fn explain(error: matching.MatchError) -> Text {
  match error {
    :odd_answer(odd) => "fnmatch returned {odd.code}, which is neither match nor no match, "
      + "for the pattern on line {odd.line + 1} and the path {report.printable(odd.path)}"
    :wrong_count => "fnmatch didn't give one answer for each question"
    :library_failed(message) => "couldn't ask fnmatch: {message}"
    :interrupted => "the call to fnmatch was interrupted"
  }
}

fn is_an_input(out: cli.File, options: Options) -> Bool {
  io.is_same_file(out.path(), options.exclusions.path())
    or io.is_same_file(out.path(), options.listing.path())
    or io.is_same_file(out.path(), options.protected.path())
}

// /dev/tty is another name for the user's terminal, though the system counts it as its own file.
fn leads_to_report(out: cli.File) -> Bool {
  io.is_same_file(out.path(), standard_output())
    or (io.is_same_file(out.path(), "/dev/tty") and Terminal.is_terminal(:output))
}

fn save_list(out: cli.File, list: [u8], options: Options) {
  claim if succeeds {
    io.save_or_print returned _ or io.is_same_file(out.path(), null_device()) returned true
  }

  // Nothing is kept there, so it's no matter if it's also an input, or where the report goes.
  if io.is_same_file(out.path(), null_device()) { return }

  if leads_to_report(out) {
    fail Failure {
      message: "{out.text()} is where the report goes, so choose another file for --out",
    }
  }

  if is_an_input(out, options) {
    fail Failure { message: "{out.text()} is one of the inputs, so choose another file for --out" }
  }

  io.save_or_print(out.path(), add => add(list))
}

fn print_report(findings: Report) {
  claim if succeeds {
    every at in 0..findings.piece_count() {
      any Report.piece(whole, position) returned text {
        whole == findings and position == at and io.write_stdout(text.bytes) returned _
      }
    }
  }

  for at in 0..findings.piece_count() {
    io.write_stdout(findings.piece(at)) catch e {
      fail Failure { message: "the report is incomplete: {e}" }
    }
  }
}

// Returns whether the report needs attention.
fn run(options: Options) -> Bool {
  // Nothing is proposed unless the matching succeeded.
  claim before save_list(_, _, _) { matching.catchers returned _ }
  claim before io.write_stdout(_) { matching.catchers returned _ }

  // The proposal is made from the three files, each in its own role.
  claim before Proposal.new(patterns, listing, protected, narrows, pinned) {
    read_patterns(options.exclusions) returned patterns
      and read_paths(options.listing, if options.null { :zero } else { :newline }) returned listing
      and read_paths(options.protected, :newline) returned protected
      and narrows == options.narrow
      and find_pinned(patterns, options) returned pinned
  }

  // What's saved and what's printed both come from that proposal, and neither is left out.
  claim Proposal.new.calls.size <= 1
  claim before save_list(_, list, _) {
    any Proposal.new returned made { list == made.list }
  }

  claim before print_report(findings) {
    any Proposal.new(patterns, _, _, _, _) returned made {
      findings.patterns == patterns and findings.tree == made.tree and findings.plan == made.plan
    }
  }

  claim if succeeds {
    (options.out is none or save_list returned _) and print_report returned _
  }

  claim if succeeds {
    any print_report(findings) returned _ { result == findings.needs_attention() }
  }

  // All is well only if no pattern is dangerous, and that was found by checking real files.
  claim if succeeds {
    any Proposal.new(_, listing, protected, _, _) returned made {
      result == (made.plan.verdicts.has(:dangerous) or not are_complete(listing, protected))
    }
  }

  refuse_shared_pipe(options.exclusions, options.listing)
  refuse_shared_pipe(options.exclusions, options.protected)
  refuse_shared_pipe(options.listing, options.protected)

  patterns = read_patterns(options.exclusions)
  pinned = find_pinned(patterns, options)
  proposal = Proposal.new(
    patterns,
    read_paths(options.listing, if options.null { :zero } else { :newline }),
    read_paths(options.protected, :newline),
    options.narrow,
    pinned,
  ) catch matching.MatchError(e) {
    fail Failure { message: explain(e) }
  }

  if options.out is some(out) { save_list(out, proposal.list, options) }

  findings = Report { patterns, tree: proposal.tree, plan: proposal.plan }
  print_report(findings)
  findings.needs_attention()
}

fn main() -> u8 {
  claim run called or cli.read<Options> failed _
  claim before run(options) { cli.read<Options> returned options }
  claim if run failed _ { result == 2 }
  claim every run(_) returned needs_attention {
    result == if needs_attention { 1 } else { 0 }
  }

  options = cli.read<Options>("prune-exclusions") catch e { return cli.report(e) }
  needs_attention = run(options) catch e {
    message = match e {
      Failure(failure) => failure.message
      io.Error(error) => "{error.unquoted()}"
    }

    return io.report(2, "prune-exclusions: {system.unquoted_line(message)}")
  }

  if needs_attention { 1 } else { 0 }
}
