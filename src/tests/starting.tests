// The command line, and the files that the program refuses to start with.
import server/scenarios { read_file, run_command, write_file }
import ./helpers/machine { on_machine }

test "a file that isn't text is refused" with scenarios {
  on_machine(() => {
    write_file("letter", [0xff, 0xfe])
    result = run_command("letter --words words -p mine")
    expect result.exit_code == 1 and result.stderr.contains("can't read the letter")
  })
}

test "it says so if there's no terminal" with scenarios {
  on_machine(() => {
    result = run_command("letter --words words -p mine")
    expect result.exit_code == 1 and result.stderr.contains("can't use the terminal")
    expect read_file("letter") is none and read_file("mine") is none
  })
}

test "a word list that's missing or empty is refused" with scenarios {
  on_machine(() => {
    write_file("empty", "\n")
    expect run_command("letter --words missing -p mine").stderr.contains("can't read the word list")
    expect run_command("letter --words empty -p mine").stderr.contains("has no words")
  })
}

test "one file can't be used for two things" with scenarios {
  on_machine(() => {
    for arguments in ["./words -w words -p mine", "new -w words -p new", "new -w words -p words"] {
      expect run_command(arguments).stderr.contains("three files")
    }
  })
}

test "a new letter can't be the dictionary under another name" with scenarios {
  on_machine(() => {
    for arguments in ["new -w words -p ./new", "./new -w words -p new", "new -w words -p .//new"] {
      expect run_command(arguments).stderr.contains("three files")
    }
  })
}
