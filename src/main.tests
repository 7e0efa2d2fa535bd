// These tests run the real main on a simulated machine.
import server/scenarios { CommandResult, run_command, start_command, write_file }

fn with_tool(scene: fn()) {
  text = "The cat sat. The cat ran!\nSat the dog?"
  scenarios.run(main, autostart: false, files: [("in", text), ("empty", "")], scene)
}

// Expects the same output however the text is cut, and whether or not it's held.
fn expect_output(text: Str, options: Str, stdout: Str) {
  write_file("a", text)
  for more in ["", "--chunk-size 1 --threads 3", "--chunk-size 7 --hold 0"] {
    expect run_command("{options} {more} a") == CommandResult { stdout }
  }
}

fn expect_rejoined(text: Str, options: Str, stdout: Str) {
  expect_output(text, "--rejoin {options}", stdout)
}

// Expects a wrong command line, with a message that names what's wrong with it.
fn expect_refusal(arguments: Str, culprit: Str) {
  refusal = run_command(arguments)
  expect (refusal.exit_code, refusal.stdout) == (2, "")
  expect refusal.stderr.contains(culprit)
}

test "the list has what reaches the minimum, with ties in byte order" with scenarios {
  with_tool(() => {
    expect run_command("--min 2 in")
      == CommandResult { stdout: "3\tthe\n2\tcat\n2\tsat\n2\tthe cat\n" }
    expect run_command("--min 2 --max-words 1 in")
      == CommandResult { stdout: "3\tthe\n2\tcat\n2\tsat\n" }
    expect run_command("-m 3 -j 1 --chunk-size 1 in") == CommandResult { stdout: "3\tthe\n" }
    expect run_command("in empty in") == CommandResult { stdout: "6\tthe\n" }
    expect run_command("in") == CommandResult {}
    expect run_command("--min 1 empty") == CommandResult {}
  })
}

test "by default, a phrase has up to five words and has to occur five times" with scenarios {
  with_tool(() => {
    expect_output(
      "ha ha ha ha ha ha ha ha ha ha. No. No. No. No. Yes. Yes. Yes. Yes. Yes.\n",
      "",
      "10\tha\n9\tha ha\n8\tha ha ha\n7\tha ha ha ha\n6\tha ha ha ha ha\n5\tyes\n",
    )
  })
}

test "phrases overlap, have up to five words, and stop at the end of a sentence" with scenarios {
  with_tool(() => {
    write_file("laugh", "ha ha ha ha ha ha. Ha ha")
    expect run_command("--min 1 laugh").stdout
      == "8\tha\n6\tha ha\n4\tha ha ha\n3\tha ha ha ha\n2\tha ha ha ha ha\n"
  })
}

test "a period ends a sentence unless it's between two of the digits 0 to 9" with scenarios {
  with_tool(() => {
    lines = "1\t1,000.50\n1\t1,000.50 at\n1\tat\n1\tat example\n1\tcom\n1\texample\n1\tmr\n"
      + "1\tpaid\n1\tpaid 1,000.50\n1\tsmith\n1\tsmith paid\n1\t१४\n1\t३\n"
    expect_output("Mr. Smith paid 1,000.50 at example.com. ३.१४\n", "--min 1 -n 2", lines)
    expect run_command("--min 1 -n 2 --chunk-size 2 a") == CommandResult { stdout: lines }
  })
}

test "words are in lower case, and keep only an apostrophe between two letters" with scenarios {
  with_tool(() => {
    expect_output(
      "\u{feff}DON’T don't 'dogs' dogs’ a''b col·lecció IŞIK\n",
      "--min 1 -n 1",
      "2\tdogs\n2\tdon't\n1\ta\n1\tb\n1\tcol\n1\tişik\n1\tlecció\n",
    )
  })
}

test "a line with only white space ends a sentence" with scenarios {
  with_tool(() => {
    write_file("pdf", "red fox\n\u{c}\nblue hen")
    expect run_command("--min 1 pdf")
      == CommandResult { stdout: "1\tblue\n1\tblue hen\n1\tfox\n1\then\n1\tred\n1\tred fox\n" }

    write_file("web", "Read more\r\n\u{a0}\r\nRead more\r\n \u{a0}\t\u{3000}\r\nRead more\r\n")
    expect run_command("--min 2 web")
      == CommandResult { stdout: "3\tmore\n3\tread\n3\tread more\n" }

    spaces = "\u{b}\u{85}\u{1680}\u{2000}\u{200a}\u{2028}\u{202f}\u{205f}"
    write_file("mix", "go on\n{spaces}\ngo on\n\u{2003}\ngo")
    expect run_command("--min 1 --chunk-size 1 --threads 3 mix")
      == CommandResult { stdout: "3\tgo\n2\tgo on\n2\ton\n" }
  })
}

test "a line is blank only if it's all white space, and ends only at a line feed" with scenarios {
  with_tool(() => {
    write_file("pages", "a\n\u{c}b\n\u{200b}\nc\r\rd\u{a0}\n\u{a0}e")
    expect run_command("--min 1 --max-words 2 pages")
      == CommandResult { stdout: "1\ta\n1\ta b\n1\tb\n1\tb c\n1\tc\n1\tc d\n1\td\n1\td e\n1\te\n" }
  })
}

test "ties are in byte order across lengths" with scenarios {
  with_tool(() => {
    write_file("ties", "é. ab. a z. a'b. 9. 10")
    expect run_command("--min 1 ties").stdout
      == "1\t10\n1\t9\n1\ta\n1\ta z\n1\ta'b\n1\tab\n1\tz\n1\té\n"
  })
}

test "long words that differ only at their ends are told apart, and in byte order" with scenarios {
  with_tool(() => {
    text = "abcdefghijklmnopr. abcdefghijklmnopq. abcdefghijklmnop. abcdefghijklmno. "
      + "abcdefghijklmn z. ABCDEFGHIJKLMNOPQ. 9. 10.\n"
    lines = "2\tabcdefghijklmnopq\n1\t10\n1\t9\n1\tabcdefghijklmn\n1\tabcdefghijklmn z\n"
      + "1\tabcdefghijklmno\n1\tabcdefghijklmnop\n1\tabcdefghijklmnopr\n1\tz\n"
    expect_output(text, "--min 1 -n 2", lines)
    expect run_command("--min 1 -n 2 --chunk-size 7 --threads 2 a")
      == CommandResult { stdout: lines }
  })
}

test "--hold never changes the list" with scenarios {
  with_tool(() => {
    write_file("a", "ha ha ha\n\u{a0}\nha")
    write_file("b", "ha ha")
    for hold in [0, 1, 1_000_000, Int.max_value()] {
      expect run_command("--min 2 --hold {hold} in")
        == CommandResult { stdout: "3\tthe\n2\tcat\n2\tsat\n2\tthe cat\n" }
      expect run_command("--min 3 --hold {hold} --chunk-size 4 a b")
        == CommandResult { stdout: "6\tha\n3\tha ha\n" }
    }
  })
}

test "--hold takes a whole number from 0 up, and is in the help" with scenarios {
  with_tool(() => {
    for option in ["--hold=-1", "--hold -1", "--hold 1.5", "--hold 1M", "--hold="] {
      expect_refusal("{option} in", "--hold")
    }

    expect run_command("--help").stdout.contains("--hold MIB")
  })
}

test "--suggest prints the best words after each context" with scenarios {
  with_tool(() => {
    write_file("a", "The cat sat. The cat ran! The dog ran. The bee?\n")
    lines = "\t\tthe\t4\n\t\tcat\t2\ncat\t\tran\t1\ncat\t\tsat\t1\ndog\t\tran\t1\n"
      + "the\t\tcat\t2\nthe\t\tbee\t1\nthe cat\t\tran\t1\nthe cat\t\tsat\t1\nthe dog\t\tran\t1\n"
    expect run_command("--min 1 --suggest 2 a") == CommandResult { stdout: lines }
    expect run_command("--suggest 2 a") == CommandResult {}
    expect run_command("--min 1 --suggest 2 empty") == CommandResult {}
  })
}

test "--letters adds a group for each start, which chooses among all of its words" with scenarios {
  with_tool(() => {
    write_file("a", "A cow. A cow. A cow. A cat. A cat. A bee. An ox. An ox.")
    lines = "\t\ta\t6\n\ta\ta\t6\n\tan\tan\t2\n\tc\tcow\t3\n\tca\tcat\t2\n\tco\tcow\t3\n"
      + "\to\tox\t2\n\tox\tox\t2\na\t\tcow\t3\na\tc\tcow\t3\na\tca\tcat\t2\na\tco\tcow\t3\n"
      + "an\t\tox\t2\nan\to\tox\t2\nan\tox\tox\t2\n"
    expect run_command("--min 2 --max-words 2 --suggest 1 --letters 2 a")
      == CommandResult { stdout: lines }
  })
}

test "a start is made of the code points of the word as it's listed" with scenarios {
  with_tool(() => {
    write_file("a", "Été e\u{301}t 字 I’m été")
    lines = "\t\tété\t2\n\t\te\u{301}t\t1\n\t\ti'm\t1\n\t\t字\t1\n\te\te\u{301}t\t1\n"
      + "\te\u{301}\te\u{301}t\t1\n\ti\ti'm\t1\n\ti'\ti'm\t1\n\té\tété\t2\n\tét\tété\t2\n\t字\t字\t1\n"
    options = "--min 1 --max-words 1 --suggest 1000000000000 --letters 2"
    expect run_command("{options} --chunk-size 1 --threads 3 --hold 0 a")
      == CommandResult { stdout: lines }
  })
}

test "--compact leaves out a group that the shorter context's begins with" with scenarios {
  with_tool(() => {
    write_file("a", "go on go. go on. go up. up on. go.")
    write_file("b", "we go up. we go up. we go on")
    lines = "\t\tgo\t8\n\t\ton\t4\ngo\t\ton\t3\ngo\t\tup\t3\nup\t\ton\t1\n"
      + "we go\t\tup\t2\nwe go\t\ton\t1\n"
    expect run_command("--min 1 --suggest 2 --compact a b") == CommandResult { stdout: lines }
    expect run_command("--min 1 --suggest 2 --compact empty") == CommandResult {}
  })
}

test "--compact keeps a group that only repeats a still shorter context's" with scenarios {
  with_tool(() => {
    write_file("a", "x y a. y b. y b. a. a. a. a.")
    expect run_command("--min 1 --suggest 1 --compact a")
      == CommandResult { stdout: "\t\ta\t5\nx\t\ty\t1\nx y\t\ta\t1\ny\t\tb\t2\n" }
  })
}

test "--compact judges each start by itself" with scenarios {
  with_tool(() => {
    write_file("a", "My cat. My cat. Cow. Cow. Cow. My dog. My dog.")
    lines = "\t\tmy\t4\n\t\tcow\t3\n\tc\tcow\t3\n\tc\tcat\t2\n\td\tdog\t2\n\tm\tmy\t4\n"
      + "my\t\tcat\t2\nmy\t\tdog\t2\nmy\tc\tcat\t2\n"
    expect run_command("--min 2 --suggest 2 --letters 1 --compact a")
      == CommandResult { stdout: lines }
  })
}

test "a huge K keeps every word" with scenarios {
  with_tool(() => {
    for keep in ["+3", "4294967296", "9223372036854775807", "9223372036854775808", "9".repeat(50)] {
      expect run_command("--min 2 --suggest {keep} in")
        == CommandResult { stdout: "\t\tthe\t3\n\t\tcat\t2\n\t\tsat\t2\nthe\t\tcat\t2\n" }
    }
  })
}

test "--suggest takes a whole number from 1 up, and is in the help" with scenarios {
  with_tool(() => {
    for keep in [
      "0",
      "000",
      "-1",
      "-{"9".repeat(50)}",
      "{"9".repeat(50)}x",
      "1.5",
      "+",
      "++1",
      "",
    ] {
      expect_refusal("--suggest={keep} in", "--suggest")
    }

    expect run_command("--help").stdout.contains("--suggest K")
  })
}

test "--letters is from 0 to 10, needs --suggest, and is in the help" with scenarios {
  with_tool(() => {
    for letters in ["11", "-1", "1.5", "9".repeat(50)] {
      expect_refusal("--suggest 3 --letters {letters} in", "--letters")
    }

    for letters in [0, 10] {
      expect run_command("--suggest 3 --letters {letters} in") == CommandResult {}
      expect_refusal("--letters {letters} in", "--letters needs --suggest")
    }

    expect run_command("--help").stdout.contains("--letters N")
  })
}

test "--compact needs --suggest, and is in the help" with scenarios {
  with_tool(() => {
    expect_refusal("--compact in", "--compact")
    expect run_command("--help").stdout.contains("--compact")
  })
}

test "a shad, a Greek question mark and a sof pasuq each end a sentence" with scenarios {
  with_tool(() => {
    expect_output("ང་འགྲོ། ཁོ་ཡོང་།\n", "--min 1", "1\tཁོ\n1\tཁོ ཡོང\n1\tང\n1\tང འགྲོ\n1\tའགྲོ\n1\tཡོང\n")

    expect_output(
      "a\u{37e} b\u{5c3} c\u{f0e} d\u{f0f} e\u{f10} f\u{f11} g\u{f12} h; i\u{f0b}j\n",
      "--min 1",
      "1\ta\n1\tb\n1\tc\n1\td\n1\te\n1\tf\n1\tg\n1\th\n1\th i\n1\th i j\n1\ti\n1\ti j\n1\tj\n",
    )
  })
}

test "a ligature counts as its letters, and nothing else is normalized" with scenarios {
  with_tool(() => {
    text = "\u{fb01}nd o\u{fb03}ce. Find office. o\u{fb00}. off. \u{fb02}y. fly. ba\u{fb04}e. "
      + "baffle. la\u{fb05}. la\u{fb06}. last. cœur. coeur. maß. mass.\n"
    lines = "3\tlast\n2\tbaffle\n2\tfind\n2\tfind office\n2\tfly\n2\toff\n2\toffice\n"
    expect_output(text, "--min 2", lines)
  })
}

test "each of a ligature's letters is one character of a start" with scenarios {
  with_tool(() => {
    text = "We \u{fb01}nish. We \u{fb01}-\nnish. We finish. We fly. We \u{fb02}y.\n"
    lines = "\t\twe\t5\n\tf\tfinish\t3\n\tfi\tfinish\t3\n\tfl\tfly\t2\n\tw\twe\t5\n\twe\twe\t5\n"
      + "we\t\tfinish\t3\nwe\tf\tfinish\t3\nwe\tfi\tfinish\t3\nwe\tfl\tfly\t2\n"
    expect_output(text, "--rejoin --min 2 --suggest 1 --letters 2", lines)
  })
}

test "a run of invisible joiners in a word counts as it does without its repeats" with scenarios {
  with_tool(() => {
    text = "hyphen hy\u{ad}phen hy\u{ad}\u{ad}phen "
      + "می\u{200c}روم می\u{200c}\u{200c}روم می\u{200c}\u{ad}\u{200c}روم\n"
    expect_output(text, "--min 1 -n 1", "3\thyphen\n3\tمی\u{200c}روم\n")
  })
}

test "a run of joiners separates words unless it has a letter on each side" with scenarios {
  with_tool(() => {
    text = "a{"\u{ad}".repeat(40)}b a\u{200d}\u{200d}\u{200c}\u{200c}\u{200d}b "
      + "\u{200c}\u{200c}c\u{200c}\u{200c} d\u{ad}\u{ad}'e f'\u{200c}\u{200c}g\n"
    lines = "1\tab\n1\ta\u{200d}\u{200c}\u{200d}b\n1\tc\n1\td\n1\te\n1\tf\n1\tg\n"
    expect_output(text, "--min 1 -n 1", lines)
    expect run_command("--min 1 -n 1 --chunk-size 3 a") == CommandResult { stdout: lines }
  })
}

test "a long run of joiners is spelled in full in a word, and not at all beside it" with scenarios {
  with_tool(() => {
    (pair, reversed) = ("\u{200c}\u{200d}", "\u{200d}\u{200c}")
    (word, padded) = ("a{pair.repeat(12)}b", "a{"\u{200c}\u{ad}\u{200d}\u{200d}".repeat(12)}b")
    lines = "2\t{word}\n1\t{word} y\n1\tx\n1\tx {word}\n1\tx {word} y\n1\ty\n"
    expect_output("x {pair.repeat(30)}{padded}{reversed.repeat(30)} y. {word}\n", "--min 1", lines)
    expect run_command("--min 1 --chunk-size 5 --hold 0 a") == CommandResult { stdout: lines }
  })
}

test "two soft hyphens at the end of a line break no word" with scenarios {
  with_tool(() => {
    expect_rejoined(
      "sug\u{ad}\u{ad}ges-\ntion. up\u{ad}\u{ad}\nhill. sugges-\n\ntion.\n",
      "--min 1 -n 2",
      "1\thill\n1\tsugges\n1\tsuggestion\n1\ttion\n1\tup\n1\tup hill\n",
    )
  })
}

test "--rejoin counts a broken word as if it were whole, and is in the help" with scenarios {
  with_tool(() => {
    expect_rejoined(
      "A good sugges-\ntion. A good suggestion.\n",
      "--min 2",
      "2\ta\n2\ta good\n2\ta good suggestion\n2\tgood\n2\tgood suggestion\n2\tsuggestion\n",
    )

    expect run_command("--min 1 -n 1 a")
      == CommandResult { stdout: "2\ta\n2\tgood\n1\tsugges\n1\tsuggestion\n1\ttion\n" }
    expect run_command("--help").stdout.contains("--rejoin")
  })
}

test "--rejoin takes three hyphens, any white space, and several breaks in a word" with scenarios {
  with_tool(() => {
    text = "inter- \t\r\n    national INTER\u{2010}\nNATIONAL inter\u{ad}\n\u{a0}national "
      + "in-\nterna-\n\u{c}tional dé-\nçu\n"
    expect_rejoined(text, "--min 1 -n 1", "4\tinternational\n1\tdéçu\n")
  })
}

test "--rejoin leaves digits and other hyphens alone" with scenarios {
  with_tool(() => {
    expect_rejoined(
      "1990-\n1995. COVID-\n19. 3-\nway.\n",
      "--min 1 -n 2",
      "1\t19\n1\t1990\n1\t1990 1995\n1\t1995\n1\t3\n1\t3 way\n1\tcovid\n1\tcovid 19\n1\tway\n",
    )

    expect_rejoined(
      "up-hill. up- hill. up -\nhill. up--\nhill. up-\n\"hill\". up-\n'hill'.\n",
      "--min 1 -n 2",
      "6\thill\n6\tup\n6\tup hill\n",
    )
  })
}

test "--rejoin doesn't guess at compounds" with scenarios {
  with_tool(() => {
    lines = "1\ta\n1\ta wellknown\n1\tauthority's\n1\tauthority's pre\n1\tpre\n1\twellknown\n"
      + "1\twellknown authority's\n"
    expect_rejoined("A well-\nknown author-\nity's pre-", "--min 1 -n 2", lines)
  })
}

test "--rejoin stops at a blank line, a paragraph separator and the end of a file" with scenarios {
  with_tool(() => {
    text = "a b-\n\nc d-\r\n\u{c}\r\na b-\u{2029}\nc d-\n\u{2029}a b-\n"
    expect_rejoined(text, "--min 1", "3\ta\n3\ta b\n3\tb\n2\tc\n2\tc d\n2\td\n")
    expect_rejoined(text, "--min 1 a", "6\ta\n6\ta b\n6\tb\n4\tc\n4\tc d\n4\td\n")
  })
}

test "--rejoin doesn't reach the next file, even past an empty one" with scenarios {
  with_tool(() => {
    expect_rejoined(
      "ten up-\n\u{2029}hill kit-\n",
      "--min 1 a empty",
      "2\thill\n2\thill kit\n2\tkit\n2\tten\n2\tten up\n2\tup\n",
    )
  })
}

test "the table suggests rejoined words" with scenarios {
  with_tool(() => {
    expect_rejoined(
      "My kit-\nten. My kitten. My kit-\nten. My kit. My kit.\n",
      "--min 2 --suggest 1 --letters 1",
      "\t\tmy\t5\n\tk\tkitten\t3\n\tm\tmy\t5\nmy\t\tkitten\t3\nmy\tk\tkitten\t3\n",
    )
  })
}

test "nothing is listed if any file can't be read" with scenarios {
  with_tool(() => {
    expect run_command("--min 1 {each("", "--suggest 1")} in x")
      == CommandResult { exit_code: 1, stderr: "phrases: \"x\": no such file or folder\n" }
  })
}

test "nothing is listed if any file is UTF-16 or gzip" with scenarios {
  with_tool(() => {
    sentence = "The cat sat. The cat ran.".bytes
    write_file("little", [0xff, 0xfe] + sentence.flat_map(byte => [byte, 0]))
    write_file("big", [0xfe, 0xff] + sentence.flat_map(byte => [0, byte]))
    write_file("packed", [0x1f, 0x8b, 8, 0, 0, 0, 0, 0, 0, 3, 0x0b, 0xc9, 0x48, 0x55])
    (convert, unpack) =
      ("is UTF-16, so convert it to UTF-8 first", "is compressed by gzip, so unpack it first")
    for (name, advice) in [("little", convert), ("big", convert), ("packed", unpack)] {
      refusal = CommandResult { exit_code: 1, stderr: "phrases: \"{name}\": {advice}\n" }
      expect run_command("--min 1 {name}") == refusal
      expect run_command("--min 1 --chunk-size 1 in {name} in") == refusal
    }
  })
}

test "a wrong command line is refused" with scenarios {
  with_tool(() => {
    expect_refusal("", "FILE")
    expect_refusal("--min 0 in", "--min")
    expect_refusal("-n 0 in", "--max-words")
    expect_refusal("-n 6 in", "--max-words")
    expect_refusal("--threads 0 in", "--threads")
    expect_refusal("--chunk-size 0 in", "--chunk-size")
    expect_refusal("-", "FILE")
  })
}

test "a reader that goes away ends the tool quietly" with scenarios {
  with_tool(() => {
    process = start_command("--min 1 {each("", "--suggest 1")} in")
    process.close_output()
    expect process.wait_for_exit(1m) == 141
  })
}
