test "blank lines and comments are skipped, and still count as lines" {
  expect parse("; Known.\n \t\n  output\tmain  * ; For now.\r\n* * make;\n") == [
    Suppression { line: 3, use: :output, used_in: "main", made_in: none },
    Suppression { line: 4, use: none, used_in: none, made_in: "make" },
  ]
}

expect parse("* * *\nbranch main") fails SuppressionError { line: 2, mistake: :word_count, .. }
expect parse("* * *\njump * *") fails SuppressionError { line: 2, mistake: :unknown_use, .. }

expect parse(each("*", "* * * *", "* * ; *")) fails SuppressionError {
  line: 1,
  mistake: :word_count,
  ..,
}

fn complaint(source: Str) -> Text {
  _ = parse(source) catch error { return "{error}" }
  "none"
}

expect complaint("Branch * *")
  == "suppression at line 1: `Branch` isn't branch, address, output or *"

expect complaint("branch main ; Too short.")
  == "suppression at line 1: `branch main` isn't three words: a use, a routine that used the bit and one that made it"

test "any text is read or refused, without a panic" (text: Text) { _ = complaint(text) }
