// What `build`, `names` and `extract` leave when they're stopped.
import tasks
import server/scenarios { main_host, run_command, start_command, write_file }
import ../main { bytes_of, files_below, with_tool }

test "whenever Ctrl-C comes, it leaves no part of a file" with scenarios {
  set_time_limit(120s)
  (command, output, original) = each(
    ("build other out/card", "out/card", "whole"),
    ("extract whole out --as tablet", "out/a.wav", "other/a.wav"),
    ("names other out/names", "out/names", "all_names"),
  )
  delay = each(0..40)
  with_tool(() => {
    expect run_command("build other whole").exit_code == 0
    write_file("all_names", "A.WAV = a.wav\n")
    whole = bytes_of(original)
    main_host().edit_disk(disk => { disk.folders["out"] = true })

    process = start_command(command)
    _ = tasks.sleep(1ms * delay)
    process.signal(:int)
    expect process.wait_for_exit(1s) is not none
    for path in files_below("out") { expect path == output and bytes_of(path) == whole }
  })
}
