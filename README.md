# The Marmoset's Morning Round

A memory game. A pygmy marmoset hops round a trunk, drinking from sap holes that all look alike and refill at different rates. You see how full a hole was only once you've emptied it, and half of them are always out of sight. At noon, a map of the unrolled trunk shows your wasted returns, the holes that you neglected, and how many hops a visit stayed in your memory. You can also replay the morning with the sap on show, or watch Grandmother do it better.

Press a hole to hop there and drink. On a keyboard, the numbers pick a hole from the left, the arrows circle the trunk, T chooses a tree, and ? gives help. There are three sizes of tree, and each has a number, so a friend can climb the same one. A morning outlasts a reload. Two tabs play separately, and the one that moved last is kept.

The page is written in Stet, whose pages are experimental. It has been tried only in Chromium.

    stet run --watch                  # serves it, and needs Node 22.15 or later
    stet prove --thorough
    stet test --thorough --scripts    # a few of the tests need Chromium
    stet release                      # writes site/dist, to be served at the top of a site

## The rules

From SPEC.md:

- Sap gathers in whole drops at each hop, up to each hole's fixed capacity.
- Holes look identical until they're visited. Here they look so again as soon as she leaves.
- The trunk hides half of the holes.
- A return is called premature only if the player had seen enough of that hole to know its rate.

Decided here, where it's silent:

- She can hop to any other hole in sight, or spend a hop circling, so a bad return is never forced.
- A hole's rate is **known** once a return has found it short of full. The page spells it out then.
- A return is **wasted** if the hole is less than half full. It's **premature** if the rate was known before it, and **excused** otherwise.
- A hole is **neglected** if it spilled more than she drank from it, or if she never came.
- **Memory** is estimated from choices. While a hole with a known rate is in reach and under half full, hopping elsewhere counts as remembering the last visit, and going back as a slip. The figure is the greatest age to which more than half of the visits lasted, by a Kaplan-Meier curve. Luck looks like memory, so it tends to flatter.
- The total is set between a baby's, who hops at random, and Grandmother's, who sees all the sap and plans three hops ahead. Hers needn't be the best possible.

## What's proved

These hold for the code in site/src/rules, in any call that returns. No proof covers what's drawn.

- At each hop, the hole that she lands at is emptied and she's credited with all that it held. Every other gains exactly its rate, up to its capacity. Rates and capacities never change.
- Every drop was drunk, was spilled or is still in its hole.
- From every side of every generated tree, exactly half of the holes count as in sight. She never drinks from one of the others, or hops after noon. That the other hops are allowed is only tested.
- Just those returns that find a hole under half full are judged wasted.
- If one is judged premature, no rate but the true one fits the earlier drinks at that hole. If it's excused, a faster rate fits them too. A first drink is taken to fit any rate.
- A rate that's worked out from a drink is the hole's true rate.
- The memory curve stays between 0 and 100%, never rises, and stays at 100% if there were no slips. Finding the slips, and the curve's values, are only tested.

## What's only tested

- The review's drinks and verdicts are compared with a plain model, on generated mornings.
- Page tests compare the maps, lists, charts, table and replay with a morning that was worked out by hand. That covers neglect and memory.
- All holes are drawn alike, and only those in sight are drawn.
- The rivals, ranks, links, saving, keys, presses in mid-hop, and the fit on a phone.

The artwork was checked by eye. The sound runs in a test, but nobody has listened to it.

## The code

| In site/src | What it has |
|-|-|
| rules/ | Holes, trees, the round, verdicts, memory and the rivals, with no vars or views |
| game.stet | The morning that's being played, and saving it |
| play.stet, scene/ | The trunk, the forest and the marmoset |
| noon/ | The review |

It uses Stet's look, icons, dialog, tabs, toasts, shortcuts and data_table. It leaves out extra/zoomable, since the map folds into two halves that a phone can read as they are, and tooltips, since the map prints each figure where a finger can't hover.
