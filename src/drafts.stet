// Files that several cores write at once, and that each replace an old one whole or not at all.
import cores
import file_changes { PendingFile, SaveOptions }
import io
import sockets
import tasks

pub type Draft { path: Path, pending: read PendingFile }

pub fn Draft.write_at(self, at: Size, bytes: [u8]) {
  if Disk.write_at(@pending.file, at, bytes) is :failed(reason) { fail io.error(@path, reason) }
}

pub fn Draft.canceled(self) -> io.Error { io.error(@path, :canceled) }

fn Draft.sync(self) {
  if Disk.sync(@pending.file, true) is :failed(reason) { fail io.error(@path, reason) }
}

// Saves the named files once `fill` has written their drafts. Runs that share a folder take turns.
pub fn save_all<T: Owned, E>(
  folder: Path,
  names: [Str],
  fill: fn([Draft]) -> T fails E | io.Error,
) -> T {
  is_new = not io.exists(folder)
  _lock = make_and_lock(folder)
  opened = io.Folder.open_to_edit(folder)
  with_drafts(folder, opened, names, [], drafts => {
    result = while_syncing(drafts, () => fill(drafts))
    _ = cores.map(drafts, draft => draft.sync())
    replace_together(drafts)
    opened.sync()
    result
  }) catch e {
    if is_new {
      _ = io.remove_folder_if_empty(folder) catch _ { false }
    }

    fail e
  }
}

// A signal ends the program at once at any other time. Here it's put off until every file is in
// place, so the syncs, which may be slow, are left to the caller.
fn replace_together(drafts: [Draft]) {
  (_, received) = sockets.until_signal([:int, :term, :hup], forever, () => {
    tasks.uncanceled(forever, () => cores.map(drafts, draft => draft.pending.commit_unsynced()))
  })

  if received is some(signal) {
    Signals.exit_with_signal(signal)
    tasks.quit(signal.exit_code())
  }
}

fn make_and_lock(folder: Path) -> io.Lock {
  loop {
    io.make_folders(folder)

    // A run that failed may have removed the folder while this one waited.
    {
      opened = io.Folder.open_to_edit(folder)
      lock = opened.lock()
      if opened.stat("") is some(locked)
          and io.stat(folder) is some(now)
          and now.is_same_file(locked) {
        return lock
      }
    } catch io.Error { reason: :missing, .. } {}
  }
}

fn with_drafts<T: Owned, E>(
  path: Path,
  folder: io.Folder,
  names: [Str],
  earlier: [Draft],
  work: fn([Draft]) -> T fails E | io.Error,
) -> T {
  name = names.get(earlier.size) else return work(earlier)
  file_changes.with_uncommitted_file_in(folder, name, SaveOptions { mode: 0o666 }, pending => {
    with_drafts(path, folder, names, earlier + [Draft { path: "{path}/{name}", pending }], work)
  })
}

// Keeps the disk busy while `fill` runs, so that little is left for the last sync to wait for.
fn while_syncing<T: Owned, E>(drafts: [Draft], fill: fn() -> T fails E | io.Error) -> T {
  ended = tasks.Notify.new()
  with Filling = Progress {} {
    (result, _) = tasks.all(
      () => {
        filled = fill()
        Filling.end()
        ended.wake_all()
        filled
      },
      () => tasks.map(drafts, draft => keep_syncing(draft, ended)),
    )

    result
  }
}

locked port Filling = Progress

port type Progress { is_over: Bool = false }

pub fn Progress.end(edit self) { @is_over = true }

pub fn Progress.has_ended(self) -> Bool { @is_over }

// A sync costs too much to make for fewer bytes than this.
const sync_size = 4 << 20

fn keep_syncing(draft: Draft, ended: tasks.Notify) {
  var synced = 0
  while not ended.wait_until(2ms, () => Filling.has_ended()) and not tasks.is_canceled() {
    if Disk.size(draft.pending.file) is :ok(size) and size - synced >= sync_size {
      match Disk.sync_yielding(draft.pending.file, false) {
        :done => synced = size
        :failed(reason) => fail io.error(draft.path, reason)
        :timed_out | :canceled | :malformed => fail draft.canceled()
      }
    }
  }
}
