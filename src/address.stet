// The names of the nodes. Routers and workers are each numbered from 0.

pub type RouterId = Int
pub type WorkerId = Int
pub type Address = router(RouterId) | worker(WorkerId)

pub fn Address.label(self) -> Text {
  match self {
    :router(id) => "r{id}"
    :worker(id) => "w{id}"
  }
}
