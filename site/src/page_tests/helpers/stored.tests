// Reads and writes what the page keeps in the browser's storage.
import json
import test_tabs { BrowserTab }
import ../../play/archive { Archive }

// These aren't imported from the page, so that a change to its keys fails the tests.
pub const archive_key = "pigs-day-in-court"
pub const ledger_key = "pigs-day-in-court-wins"

pub const failure_notice = "Your changes couldn't be saved on this device."

// The page wrote this before it had tallies. petty-1 was won with no hint, and petty-2 has only A2
// trampled.
pub const earlier_save: [u8] = embed "save_before_tallies.json"

pub fn saved_text(tab: BrowserTab, key: Str) -> Text {
  tab.stored(:local, key) else panic("nothing was saved")
}

pub fn saved_archive(tab: BrowserTab) -> Archive {
  json.decode<Archive>(saved_text(tab, archive_key))
}

// The tabs are in two browsers, so that `tab` can miss what `other` saves, as if it were asleep.
pub fn work_in_other(tab: BrowserTab, other: BrowserTab, is_heard: Bool, work: fn()) {
  copy_saves(from: tab, to: other, is_heard: true)
  work()
  copy_saves(from: other, to: tab, is_heard: is_heard)
}

// A real tab writes both texts before another hears of either, so the archive comes last, and what
// `to` writes in answer to it stands.
pub fn copy_saves(from: BrowserTab, to: BrowserTab, is_heard: Bool) {
  for key in [ledger_key, archive_key] {
    text = from.stored(:local, key)
    if text != to.stored(:local, key) { to.store(:local, key, text, is_heard: is_heard) }
  }
}
