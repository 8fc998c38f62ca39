# Notes

## Open questions
- **How does a delivered stop leave a route?** The spec lets an acknowledged stop go only by a cancellation and its receipt. So the relay has no "delivered" message, and dispatchers cancel the stops that are done.
- **May a stop be added again while its cancellation is unconfirmed?** We allow it, so that a dispatcher can undo a mistake while a van is out of reach. The cancellation is withdrawn, and its receipt no longer counts.
- **Who may connect?** The spec has no sign-in, so the relay takes a handheld's word for its driver, and encrypts nothing. Dispatchers and handhelds have separate addresses, and both belong on a private network.

## Rules that must always hold
1. A stop that a driver has, or may have, stays on the record until the handheld returns the receipt for that very cancellation.
2. If a canceled stop ever went out, its cancellation is sent until it's confirmed. If it never went out, the driver never hears of it.
3. Once a van is in reach, it ends up with exactly the stops that the dispatchers planned, in their order.
4. However many changes pile up for a driver, they go out as one update.
5. One unreachable van never holds up another van, or a dispatcher.
6. Nothing that's owed to a driver is forgotten when the relay stops, however it stops.
7. Dispatchers can find out about every driver who isn't answering.
