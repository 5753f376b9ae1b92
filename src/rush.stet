// One time that a district is spread, as its lead records it.
import ./address { WorkerId }
import ./events { Millis }
import ./layout { Window }
import ./messages { RushId }

// Helpers that were recruited or withdrawn together, when, and the window whose traffic decided it.
pub data Decision { at: Millis, window: Window, helpers: List<WorkerId> }

pub data Rush {
  id: RushId,
  helpers: List<WorkerId>,  // all of them, in number order
  recruitments: List<Decision>,
  withdrawal: Decision? = none,
} where recruitments.size > 0

pub fn Rush.first_recruitment(self) -> read Decision { @recruitments[0] }

pub spec fn Rush.last_decision(self) -> Decision {
  @withdrawal else @recruitments[@recruitments.size - 1]
}

// The window is later than each one that recruited helpers.
pub fn Rush.was_staffed_before(self, window: Window) -> Bool {
  @recruitments.all(recruitment => recruitment.window < window)
}

// The helpers that were recruited for windows before this one.
pub spec fn Rush.earlier_helpers(self, window: Window) -> [WorkerId] {
  @recruitments
    .filter(recruitment => recruitment.window < window)
    .flat_map(recruitment => recruitment.helpers)
}

pub fn Rush.list_earlier_helpers(self, window: Window) -> List<WorkerId> {
  claim result == @earlier_helpers(window)

  var helpers = List<WorkerId>()
  for recruitment in @recruitments {
    if recruitment.window < window { helpers.extend(recruitment.helpers) }
  }

  helpers
}
