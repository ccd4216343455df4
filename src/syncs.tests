// Holds a command at one of its syncs, so that a test can look at its files or meddle with them.
import server/scenarios { read_file_bytes }
import ./machine { hidden_names, with_tool }

// The syncs that a command makes, in order.
pub type Sync = base | base_name | output | output_name | before_deletion

pub fn syncs_of(arguments: Str) -> List<Sync> {
  is_removal = arguments.contains("--remove")
  Sync.all.filter(sync => match sync {
    :base | :base_name => is_removal and arguments.contains("--base")
    :output | :output_name => true
    :before_deletion => is_removal
  })
}

pub const slow_sync = 2s  // That's less than a command is given to clean up after a signal.

// Starts a command, and returns while it's held up by this sync. The disk is then quick again, so
// whatever the test does next is over before the command goes on.
pub fn hold_at(sync: Sync, arguments: Str, input: [u8] = []) -> scenarios.HostProcess {
  earlier_syncs = syncs_of(arguments).find(sync) else panic("it makes no such sync")
  scenarios.set_disk_fault(:slow(slow_sync))
  process = scenarios.start_command(arguments)
  process.type_bytes(input)
  process.close_input()
  scenarios.wait(slow_sync * earlier_syncs + slow_sync / 2)
  scenarios.set_disk_fault(:ok)
  expect process.exit_code() is none
  process
}

test "hold_at holds a command at the sync that it names" with scenarios {
  options = each("", "--base base", "--remove", "--base base --remove")
  arguments = "pack file -o new {options}"
  sync = each(syncs_of(arguments))
  with_tool(() => {
    process = hold_at(sync, arguments)
    expect hidden_names().size == Int(sync is :output)
    expect (read_file_bytes("new") is not none) == (sync is :output_name | :before_deletion)

    // Only the last sync is all that stands between the command and its end.
    scenarios.set_disk_fault(:slow(10 * slow_sync), optional: true)
    expect (process.wait_for_exit(slow_sync) is not none) == (sync == syncs_of(arguments).last())
  })
}
