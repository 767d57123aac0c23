// Which files `build` replaces, and what it leaves if it's killed or the disk fails.
import file_details
import io
import server/scenarios { CommandResult, check_all_or_nothing, main_host, power_loss, read_file }
import server/scenarios { read_file_bytes, remove_file, run_command, start_command, write_file }
import /src/main { failure, ledger, printed, with_index, with_roll, with_tool }

test "a build replaces an empty file, or what's left of any index" with scenarios {
  with_tool(() => {
    write_file("index", each("", "HANDIDX1", "HANDIDX2", "HANDIDX3 from a later version"))
    expect run_command("build ledger -o index") == CommandResult {}
    expect run_command("search index king").exit_code == 0
  })
}

test "a build from a pipe doesn't replace a transcript" with scenarios {
  with_roll(() => {
    expect run_command("build - -o roll.txt", input: "manuscript A\npage 1\nthe:0\n")
      == failure("roll.txt: this isn't an index, so it won't be replaced")
  })
}

test "a transcript that's saved in the index's place during a build is kept" with scenarios {
  with_tool(() => {
    // This is what `… | tee copy | handsearch build - -o copy` does.
    write_file("copy", "")
    process = start_command("build - -o copy")
    expect process.wait_for_exit(1s) is none
    write_file("copy", ledger)
    process.type_text(ledger)
    process.close_input()

    expect process.wait_for_exit(1m) == 2 and read_file("copy") == ledger
    expect process.stderr() == "handsearch: copy: this isn't an index, so it won't be replaced\n"
  })
}

test "after a kill or a power cut, the index is the old one or the new one" with scenarios {
  with_tool(() => {
    expect run_command("build ledger -o index") == CommandResult {}

    // It takes every exit with 0 to be durable, warning or not, so the next test has the errors.
    check_all_or_nothing("build letters ledger -o index", except: [:error])
  })
}

fn unconfirmed(index: Str) -> CommandResult {
  CommandResult {
    stderr: "handsearch: {index}: the new index is in place, but may not survive a power cut\n",
  }
}

test "on a full or failing disk, a build's exit says which index survives" with scenarios {
  with_index(() => {
    expect run_command("build ledger -o new") == CommandResult {}
    (before, new) = (read_file_bytes("index"), read_file_bytes("new"))
    result = simulate(only: [:error], () => run_command("build ledger -o index"))
    seen = read_file_bytes("index")
    power_loss()
    kept = read_file_bytes("index")
    if result.exit_code == 2 {
      expect seen == before and kept == before
    } else if result == unconfirmed("index") {
      // A rename that fails only gives the warning if the look at the file fails too (README.md).
      was_renamed = Disk.publish.calls.all(call => call.result is :done)
      expect seen == (if was_renamed { new } else { before }) and (kept == seen or kept == before)
    } else {
      expect result == CommandResult {} and seen == new and kept == new
    }

    expect run_command("build ledger -o index") == CommandResult {}
    power_loss()
    expect read_file_bytes("index") == new
  })
}

test "a build that can't see whether it replaced the index warns, and doesn't fail" with scenarios {
  with_index(() => {
    faults = "error(Disk.close, 1, failed(other)), error(Disk.open, 4, failed(other))"
    expect simulate(replay: faults, () => run_command("build ledger -o index"))
      == unconfirmed("index")
    expect run_command("search index king") == printed(["0\tLedger\t1 word 3\tking"])
  })
}

test "a build fails if its first sync does, and only warns if a later one does" with scenarios {
  with_index(() => {
    before = read_file_bytes("index")
    main_host().edit_disk((edit disk) => { disk.syncs_before_failure = 0 })
    expect run_command("build ledger -o index") == failure("index: the system reported an error")
    expect read_file_bytes("index") == before

    main_host().edit_disk((edit disk) => { disk.syncs_before_failure = each(1, 2) })
    expect run_command("build ledger -o index") == unconfirmed("index")
    expect run_command("search index king") == printed(["0\tLedger\t1 word 3\tking"])
  })
}

test "whichever call to the disk fails, a build's exit says which index is there" with scenarios {
  set_time_limit(120s)
  with_tool(() => {
    expect run_command("build ledger -o new") == CommandResult {}
    expect run_command("build letters -o old") == CommandResult {}
    (new, before) = (read_file_bytes("new"), read_file_bytes(each("old", "missing")))
    write_file("shelf/notes", "")
    main_host().run_function(() => {
      {
        file_details.make_symlink("shelf/index", "link")
        io.sync_parent("link")
      } catch _ {
        panic("the disk hasn't failed yet")
      }
    })

    out = each("shelf/index", "link")

    var failed = 0, warned = 0
    for call in 0..1000 {
      if before is some(bytes) {
        write_file("shelf/index", bytes)
      } else {
        remove_file("shelf/index")
      }

      main_host().edit_disk((edit disk) => { disk.failing_calls = [call] })
      result = run_command("build ledger -o {out}")
      was_too_late = main_host().edit_disk((edit disk) => not disk.failing_calls.take().is_empty())

      if result.exit_code == 2 {
        expect read_file_bytes("shelf/index") == before
        failed += 1
      } else if result == unconfirmed(out) {
        expect read_file_bytes("shelf/index") == new
        warned += 1
      } else {
        expect result == CommandResult {}
        power_loss()
        expect read_file_bytes("shelf/index") == new
      }

      if was_too_late { break }
    }

    expect failed > 0 and warned > 0
  })
}
