fn lines_in(chunks: [Str]) -> List<Text> {
  var splitter = Splitter.new(), lines = List<Text>()
  for chunk in chunks { splitter.add(chunk, line => lines.push(line.utf8_lossy())) }
  splitter.finish(line => lines.push(line.utf8_lossy()))
  lines
}

test "a run of carriage returns is one line end only if a line feed follows it" {
  expect lines_in([each("A\nB", "A\rB\r", "A\r\nB\n", "A\r\r\r\nB")]) == ["A", "B"]
  expect lines_in([each("A\r\rB", "A\n\rB", "A\r\n\r\nB")]) == ["A", "", "B"]
}

fn lines_slowly(log: Str) -> List<Text> {
  var text = "{log}"
  while text.contains("\r\n") { text = text.replace("\r\n", "\n") }
  text.replace("\r", "\n").lines().map(line => "{line}")
}

test "every short log agrees with a plain model, wherever it's cut into chunks" {
  var logs: List<Text> = [""]
  for _ in 0..6 {
    logs = [""] + logs.flat_map(log => ["{log}A", "{log}\r", "{log}\n"])
  }

  for log in logs {
    expected = lines_slowly(log)
    for second in 0..=log.size {
      for third in second..=log.size {
        expect lines_in([log[..second], log[second..third], log[third..]]) == expected
      }
    }
  }
}
