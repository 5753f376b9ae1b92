// The names of the nodes. Routers and workers are each numbered from 0.

pub type RouterId = Int
pub type WorkerId = Int
pub type Address = router(RouterId) | worker(WorkerId)

pub fn Address.label(self) -> Text {
  match self {
    :router(id) => "r{id}"
    :worker(id) => "w{id}"
  }
}

pub fn Address.is_among(self, routers: Int, workers: Int) -> Bool {
  match self {
    :router(id) => 0 <= id < routers
    :worker(id) => 0 <= id < workers
  }
}

pub fn parse(label: Str) -> Address? {
  if label.strip_prefix("r") is some(digits) { return :router(try digits.parse_digits(10)) }
  digits = try label.strip_prefix("w")
  :worker(try digits.parse_digits(10))
}
