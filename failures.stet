// Why the layer refuses a call.

part of retire

pub type BadSetting = budget | page_count

BadSetting is Shown {
  fn text(self) -> Text {
    match self {
      :budget => "the budget has to be from 0 to the number of frames"
      :page_count => "page_count has to be from 0 to 2^32"
    }
  }
}

// Why the budget wasn't raised.
pub type BadRaise = out_of_range | too_few_frames

BadRaise is Shown {
  fn text(self) -> Text {
    match self {
      :out_of_range => "a raise can't be negative, or take the budget above the number of frames"
      :too_few_frames => "too few frames are available to hold back"
    }
  }
}

// Why a task's request was refused.
pub type Fault =
  | no_such_page
  | page_in_use
  | not_owner
  | lost
  | out_of_memory
  | load_failed
  | save_failed
  | not_lost

Fault is Shown {
  fn text(self) -> Text {
    match self {
      :no_such_page => "the page's number isn't below page_count"
      :page_in_use => "the page is already mapped"
      :not_owner => "the task doesn't own the page"
      :lost => "the page was lost to an uncorrectable error"
      :out_of_memory => "no frame is available"
      :load_failed => "the store couldn't supply the page"
      :save_failed => "the page couldn't be read or stored"
      :not_lost => "the page isn't lost, or has already been restarted"
    }
  }
}

pub data OutsideMemory { address: Int }

OutsideMemory is Shown {
  fn text(self) -> Text { "address {@address} is outside the memory" }
}

pub data NegativeLimit { limit: Int }

NegativeLimit is Shown {
  fn text(self) -> Text { "a rescue can't have a limit of {@limit} steps" }
}
