// The README's parser, which reads any number of "key ;", and some other versions of it.
import recovery { Check, Diagnostic, Node, Options, Parse, check, grade, read_baseline }

pub type Version =
  | skip
  | renamed
  | stop
  | lenient
  | bare      // Stops, and builds no nodes.
  | root      // Stops, and builds one node over all its tokens.
  | three     // Stops, and builds only its first three nodes.
  | drop      // Skips, and leaves out its first node whenever it complains.
  | flood     // Complains of every token from its first complaint on.
  | pile      // Floods, but puts all its diagnostics at the end of the input.
  | numbered  // Floods, but each message has its token's position.

pub fn entries(count: Size) -> List<Text> { "key ; ".repeat(count).words().map(word => Text(word)) }

pub fn parse(tokens: [Text], version: Version) -> Parse {
  match version {
    :skip | :renamed | :stop | :lenient => read_entries(tokens, version)
    :bare => Parse { ..read_entries(tokens, :stop), nodes: [] }
    :root => {
      root = Node { label: "file", start: 0, end: tokens.size }
      Parse { ..read_entries(tokens, :stop), nodes: [root] }
    }
    :three => {
      var output = read_entries(tokens, :stop)
      output.nodes.truncate(3)
      output
    }
    :drop => dropping(tokens, 1)
    :flood | :pile | :numbered => {
      var output = read_entries(tokens, :stop)
      first = output.diagnostics.pop() else return output
      for at in first.at..tokens.size {
        output.diagnostics.push(Diagnostic {
          at: if version == :pile { tokens.size } else { at },
          message: if version == :numbered { "unexpected token at {at}" } else { first.message },
        })
      }

      output
    }
  }
}

// Skips, and leaves out its first few nodes whenever it complains.
pub fn dropping(tokens: [Text], count: Size) -> Parse {
  var output = read_entries(tokens, :skip)
  if not output.diagnostics.is_empty() {
    output.nodes.remove_range(0, min(count, output.nodes.size))
  }

  output
}

fn read_entries(tokens: [Text], version: Version) -> Parse {
  (label, message) = if version == :renamed {
    ("item", "no")
  } else {
    ("entry", "expected an entry")
  }

  var output = Parse {}, at = 0
  while at < tokens.size {
    if tokens[at] == "key" and tokens.get(at + 1) == ";" {
      output.nodes.push(Node { label, start: at, end: at + 2 })
      at += 2
    } else if version == :lenient and tokens[at] == ";" {
      at += 1
    } else {
      output.diagnostics.push(Diagnostic { at, message })
      if version == :stop { return output }
      at += 1
    }
  }

  output
}

// The baseline of eight entries, with all their mistakes and all their pairs.
pub fn saved(version: Version) -> Text {
  grade([entries(8)], Options { pairs_per_input: none }, tokens => parse(tokens, version))
    .to_baseline()
}

pub fn checked(version: Version, against: Version) -> Check<Text> {
  check(read_baseline<Text>(saved(against)), tokens => parse(tokens, version))
}

// For tests that write their inputs as characters, in which "ab" is an entry.
pub const long_input = "abababababababababab"

pub fn skipping(characters: [Char]) -> Parse { parse(spelled_out(characters), :skip) }
pub fn stopping(characters: [Char]) -> Parse { parse(spelled_out(characters), :stop) }

fn spelled_out(characters: [Char]) -> List<Text> {
  characters.map(character => match character {
    'a' => Text("key")
    'b' => Text(";")
    else => "{character}"
  })
}
