# Notes

## Open questions

- **Is a broken condition a failure of the command?** The spec only says to identify it. Here the
  command then exits with 1, so that a build can depend on it.
- **Which clock says what's "latest"?** The spec doesn't say. Here it's the order of the story, as
  if every site's clock were right. Clocks that disagree aren't simulated.
- **What if an update arrives before one that its author had seen?** Here it waits, unapplied,
  until the earlier one arrives. So no site sees an effect before its cause.

## Rules that must always hold

1. Sites that have received the same updates hold identical data, whatever the delivery order.
2. Receiving an update twice changes nothing.
3. An edit replaces only values its author had seen, unless the type explicitly declares another
   winner.
4. No update that reached a site is lost, and none reaches a site that's out of contact.
5. An operation happens whole or not at all.
6. Every condition that held on each side of a merge and fails after it is reported, and a merge
   is never blamed for one that was already broken.
