// handsearch build TRANSCRIPT... -o INDEX
import cli
import io
import system
import ./archive { Archive }
import ./checked_file
import ./index
import ./transcript { BadLine, Parser }

// Searches machine-read manuscripts, through all the rival readings of their words.
data Options { command: Command }

type Command =
  // make an index of transcripts; - is standard input
  | build(transcripts: Transcripts, BuildOptions)

type Transcripts = List<cli.FileOrDash> where it.size > 0

data BuildOptions {
  out: cli.File,  // the index to write
}

Options is cli.Cli { command as "COMMAND" }
BuildOptions is cli.Cli { out as "-o --out INDEX" }

// A failure, worded for the user.
type Problem { message: Text }

fn build(transcripts: [cli.FileOrDash], out: cli.File) {
  var all = Archive.new()
  for source in transcripts {
    if source.path() is some(path) and io.is_same_file(path, out.path()) {
      fail Problem { message: "{out.text()}: the index would replace this transcript" }
    }

    var parser = Parser.new()
    io.reader_or_stdin(source.path())
        .each_line(line => parser.add_line(edit all, line)) catch BadLine(bad) {
      fail Problem { message: "{source.text()}:{bad.number}: {bad.message}" }
    }
  }

  checked_file.save(out.path(), index.encode(all))
}

fn run(command: Command) -> u8 {
  match command {
    :build(transcripts, options) => {
      build(transcripts, options.out)
      0
    }
  }
}

fn main() -> u8 {
  options = cli.read<Options>("handsearch") catch e { return cli.report(e) }
  run(options.command) catch e {
    message = match e {
      Problem(problem) => problem.message
      io.Error(error) => error.unquoted()
    }

    io.report(2, "handsearch: {system.unquoted_line(message)}")
  }
}
