# Notes

## Open questions about the spec
- **What names a request?** Here it's the district and the id together, so a cancellation or a pickup has to name its request's district. An id is never used again in its district: a second request with it is a repeat.
- **What is traffic?** Here it's a district's events of all three kinds, counted in fixed windows of time. Both thresholds are events in one window.
- **What survives a restart?** Here a node saves each step whole, before it sends anything. A restart loses its measurements of traffic, and whatever reaches it while it's down. No disk is lost, and every node comes back.

## Rules that must always hold
1. Once messages settle, a district's count is its requests that haven't been canceled or picked up, whether or not it's spread.
2. A cancellation that arrives first still cancels its request, and nothing brings a closed request back.
3. A request's later events reach the worker that holds it.
4. Helpers are withdrawn only after traffic stays below the lower threshold for the chosen time.
5. A district gets helpers only if its traffic really reached the upper threshold.
6. No lost, repeated or late message, and no restart, loses an event or counts one twice.
7. When the rush and the faults are over, every district is back on its home worker.
