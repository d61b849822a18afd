test "blank lines and comments are skipped, and any white space separates words" {
  list = ServiceList.parse(
    "# name\n \t\r\n  #lab - a\nsshd /usr/sbin/sshd sshd.pid\r\n\tpg\u{b}-\u{c}pg/* # b"
  )

  expect list.lines.map((name, line) => (name, line.program, line.paths.size))
    == [("sshd", "/usr/sbin/sshd", 1), ("pg", none, 3)]
}

test "the first bad line is named" {
  (line, mistake): (Str, Mistake) = each(
    ("pacs", :too_few_words),
    ("pacs -", :too_few_words),
    ("lab - lab.lock", :repeated_name),
    ("pacs pacs.pid pacs.lock", :bad_program),
    ("pacs ./pacs pacs.lock", :bad_program),
    ("pacs -- pacs.lock", :bad_program),
    ("pacs - /run/pacs.pid", :bad_path),
    ("pacs - pacs.pid ../pacs.lock", :bad_path),
  )

  expect ServiceList.parse("# services\n\nlab - lab.pid\n{line}\nxray\n") fails BadLine {
    number: 4,
    mistake: found,
  } and found == mistake
}

test "a path belongs to the first line that matches it" {
  list = ServiceList.parse("zeta - lab.pid php/a.pid\nalpha - *.pid\nlate - lab2.pid")
  expect ["lab.pid", "lab2.pid", "php/a.pid", "php/b.pid"].map(path => list.service_of(path))
    == ["zeta", "alpha", "zeta", none]
}
