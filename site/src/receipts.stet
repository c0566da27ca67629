// Storage has no lock, so another window may write the slot without having heard of a change. A
// win or a hint's cost therefore gets a receipt too, under a key that other play doesn't write.
import json
import storage
import ./progress { Progress, Receipt }
import ./slot

const prefix = "spiral-groove.receipt/"

// By this long after a save, every window has heard of it.
const receipt_life = 1m

var receipts = read_all()
live watcher = storage.watch(prefix, on.outside_change: read_again())

// What the slot holds, and all that the receipts say it should.
pub live progress = honoring(slot.progress, @receipts)

live is_slot_behind = not @receipts.is_empty() and @progress != slot.progress

fn honoring(take progress: Progress, receipts: [Receipt]) -> Progress {
  honor_all(edit progress, receipts)
  progress
}

fn honor_all(edit progress: Progress, receipts: [Receipt]) {
  for receipt in receipts { progress.honor(receipt) }
}

// Every save includes what the receipts hold.
pub fn honor_and_change<R: Owned>(make_change: pure fn(edit Progress) -> R) -> R {
  owed = read_again()
  slot.change(it => {
    honor_all(edit it, owed)
    make_change(edit it)
  })
}

fn bring_slot_up_to_date() {
  owed = read_again()
  slot.change(it => honor_all(edit it, owed))
}

pub fn keep(receipt: Receipt) {
  key = prefix + receipt.name()

  // If there's no room for it, an older one mustn't be left to undo the change.
  if not Storage.set(:local, key, json.encode(receipt)) { _ = Storage.set(:local, key, none) }
  read_again()
}

task settle {
  run while not @receipts.is_empty()
  restart on @receipts, @is_slot_behind

  if @is_slot_behind {
    // A window that's being played in will do this with its next save, and mustn't be saved over.
    await sleep(250ms)
    bring_slot_up_to_date()
  } else {
    await sleep(receipt_life)
    retire_all()
  }
}

fn retire_all() {
  due = copy @receipts
  slot.read_again()
  if read_again() != due or @is_slot_behind or slot.has_failed { return }
  for receipt in due { _ = Storage.set(:local, prefix + receipt.name(), none) }

  @receipts = []
}

// A tab that was frozen may not have heard of the newest, so this comes before anything is written.
fn read_again() -> ignorable List<Receipt> {
  @receipts = read_all()
  @receipts
}

fn read_all() -> List<Receipt> {
  Storage.keys(:local)
    .filter(key => key.starts_with(prefix))
    .filter_map(key => json.try_decode<Receipt>(try Storage.get(:local, key)))
}
