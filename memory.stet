// What passes between the layer and the memory beneath it. simulated.stet has one such memory.

pub module

import ./geometry { Frame }

// The number by which tasks know a page. It stays the same when the page changes frames.
pub type Page = distinct u32

pub type Severity = corrected | uncorrectable

// `address` is physical, and `at` is the time since any fixed moment, such as when the computer
// started.
pub data Report { address: Int, severity: Severity, at: Duration }

// The frames, and a store that has a place for a copy of each page. An operation may change only
// the frame or the place that it fills, even if it fails.
//
// No operation can wait, so the store has to answer at once, as a second bank of memory would. A
// provider that waits for a disk, as with `io.read` or `io.save`, doesn't compile.
pub port Memory {
  // Fills a frame with zeros.
  clear(frame: Frame)

  // Returns false if `from` has an uncorrectable error. Corrected errors don't stop it.
  transfer(from: Frame, to: Frame) -> Bool

  // Returns false if the store can't supply the page.
  load(page: Page, to: Frame) -> Bool

  // Returns false if `from` has an uncorrectable error, or the store can't take the page.
  save(page: Page, from: Frame) -> Bool
}
