// A layer on top of simulated memory, in which tasks read and write words.

pub module

import ./geometry { Geometry }
import ./memory { Memory, Page }
import ./retire { Access, Layer, Source, Task }
import ./simulated { Dram }

// The layer's calls that need no memory, such as `share` and `unmap`, are made on `layer` itself.
pub type Machine { pub layer: Layer, pub dram: Dram }

pub fn Machine.new(geometry: Geometry, budget: Int) -> Machine fails retire.BadSetting {
  Machine { layer: Layer(geometry, budget), dram: Dram(geometry) }
}

pub fn Machine.map(edit self, task: Task, page: Page, source: Source = :zeros) fails retire.Fault {
  with Memory = edit @dram { @layer.map(task, page, source) }
}

pub fn Machine.save(edit self, task: Task, page: Page) fails retire.Fault {
  with Memory = edit @dram { @layer.save(task, page) }
}

// Returns the word that holds the byte at this offset in the page.
pub fn Machine.read(edit self, task: Task, page: Page, offset: Int = 0) -> u64? fails retire.Fault {
  @dram.read(@address(task, page, offset, :read))
}

pub fn Machine.write(edit self, task: Task, page: Page, offset: Int, value: u64)
    fails retire.Fault {
  address = @address(task, page, offset, :write)
  @dram.write(address, value)
}

fn Machine.address(edit self, task: Task, page: Page, offset: Int, access: Access) -> Int {
  require 0 <= offset < @dram.geometry.page_bytes()

  frame = @layer.touch(task, page, access)
  @dram.geometry.start_of(frame) + offset
}
