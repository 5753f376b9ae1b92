// What the nodes say to each other. Each message arrives once, but they may come in any order.
import ./address { Address, WorkerId }
import ./events { Event }

pub type WorkerMessage =
  | record(Event)  // to a district's home

pub type Message = to_worker(WorkerId, WorkerMessage)

pub fn Message.receiver(self) -> Address {
  match self {
    :to_worker(id, _) => :worker(id)
  }
}
