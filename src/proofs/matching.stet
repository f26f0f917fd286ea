// Ties the questions that are put to fnmatch to the patterns that they came from.
part of matching

// Whether one of a pattern's questions matches a text.
spec fn Fnmatch.finds(
  self,
  questions: [Question],
  line: LineIndex,
  text: [u8],
  is_folder: Bool,
) -> Bool {
  any question in questions {
    question.line == line
      and (is_folder or not question.is_for_folders)
      and @says(question.glob, text)
  }
}

spec fn Fnmatch.finds_node(self, questions: [Question], line: LineIndex, node: Node) -> Bool {
  opaque
  @finds(questions, line, node.path, node.is_folder)
    or (text_tail(node.path) is some(tail) and @finds(questions, line, tail, node.is_folder))
}

// Whether the questions are these lines' globs, each with its own line.
spec fn are_for(questions: [Question], patterns: [Pattern], lines: [LineIndex]) -> Bool {
  opaque
  (every question in questions {
    lines.has(question.line)
      and patterns.get(question.line) is some(pattern)
      and pattern.globs().has(question.glob)
      and question.is_for_folders == pattern.is_for_folders()
  })
    and every line in lines {
      line < patterns.size and every glob in patterns[line].globs() {
        any question in questions { question.line == line and question.glob == glob }
      }
    }
}

// Whether `found` has, for each node, just those of the lines that match its own path.
spec fn Fnmatch.explains(
  self,
  found: [List<LineIndex>],
  patterns: [Pattern],
  lines: [LineIndex],
  nodes: [Node],
) -> Bool {
  found.size == nodes.size and every at, node in nodes {
    every line: LineIndex {
      found[at].has(line)
        == (lines.has(line)
          and line < patterns.size
          and @matches(patterns[line], node.path, node.is_folder))
    }
  }
}
