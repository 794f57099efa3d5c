# Reviews

## 2027-01-07, second review, of 6c68285
**Two bugs were found, and both stop shipping.** No plan was wrong. The project's own `stet prove --thorough` passes, and shows neither.

### Bugs
1. **A program that calls `plan` can't be released.** Make a project with `stet new DIR tool`, add the package as the README says, put the README's first example in src/main.stet, and run `stet release`.
   - It should build, since SPEC.md asks for a package that other programs import, and the README calls these claims proved. With the package from before the multiple was added (4d42113), the same example is released.
   - It builds nothing, and exits with 1: `release: FAILED: 2 claims aren't proved (deps/local.batching/proofs/rounding.stet:34, deps/local.batching/proofs/rounding.stet:35)`. It says that 75 more claims are held up by them. That program's `stet prove` fails too, with or without `--thorough`, though `stet run` works.
   - All four callers that were tried failed alike, each in a new project. They include the README's training loop, and one that only prints the padding of `plan([1, 2], Settings { budget: 4, max_classes: 1 })`.
2. **The package can't be published, and a user can't confirm its proofs.** In a clean clone, run `stet publish DIR batching 1.0`. Or run `stet prove deps` in a program that added the package.
   - Both should pass, since the README says that it's proved that `restore` doesn't panic.
   - Both fail with `batching.stet:519: not proved: it may panic`, for `slots[positions[at]]` at line 583. `publish` writes nothing, and says "Its claims aren't proved with the files that its users get." Publishing 4d42113 fails at that index too, so this is older than bug 1. No panic was seen.

### What was tried
The first review checked plans against a model, so this one looked at shipping, other targets, balance and scale. It ran from separate programs that added the package.
- Releasing callers, and publishing the package, as above.
- The same plans from different builds, which workers in separate processes rely on. Development and optimized builds agreed on 80,000 inputs, and JavaScript and WebAssembly agreed with native on 5,000 shuffled and resumed ones.
- 40,000 inputs with one thing changed: the items' order, the unit, added oversized items, or a resume at step 0 on other workers and back. Only what should change did.
- The README's "only tested" rules on the last step and on equal lengths, for new and resumed plans, the second with up to 4,000 items and 130 workers. Both held.
- Up to 20,000 planted clusters among about 200,000 items, which were found exactly.
- The README's training loop with its checkpoint in a file, killed 190 times over 30 epochs and restarted on 1 to 40 workers. Every epoch was restored exactly.
- 1,000 shuffles of 2,000 items, new and resumed. An item's place showed no link to its position, or to its place in the next epoch or seed.
- A million items in orders that are hard to sort (1.7 s at most), 30 million clips (6.3 s, and 2.7 GB with their results), and 300 resumes of a million items (11 s).

### For the owner to decide
README.md or NOTES.md names each gap. The first two use 1,000 items of length 8 and one each of 16, 24, 32, 40, 48, 56 and 64, with eight classes. A plan's time is the sum of each step's costliest batch.
1. **One more worker can make an epoch several times slower.** With a budget of 8,000, those items take 1,208 on 7 workers and 8,000 on 8. It happens with ordinary data too: 10,000 log-normal sentence lengths, with a budget of 65,536, 16 classes and a multiple of 8, took 31,008 on 15 workers and 51,040 on 16. With 100,000 of them, each of nine numbers of workers was within 6% of an even split. This follows from your decision that no step is added for balance. Does that stand, when as many workers as classes is such a natural setting?
2. **A plan can be much slower than another with as many steps and batches.** With a budget of 1,000 on 8 workers, those items take 1,784, because a batch of 888 runs beside seven of 64 or less. Eight batches of 124 items, and then one of 8 beside the other seven, would take 1,056. Should the sizes be searched when a step mixes classes?
3. **Empty items can make a batch of any size.** 100,000 of length 0 among 100,000 from 1 to 512, with a budget of 4,096, 16 classes and a multiple of 8, all go to one worker in one batch. That could exhaust a caller that has any cost per item. Should a caller be able to limit a batch's count?

## 2027-01-07, of 51d5eba
**No bug was found.**

### What was tried
All of it ran from a separate program that added the package, as a user would.
- 60,000 random inputs with up to four resumes each, or 179,578 plans, against a model in Python. It checked the least padding among multiples, the budget, the batches' sizes, the steps, the workers' lists and restoring. The inputs had ties, zeros, lengths at the budget, multiples above it, and lengths and settings up to the largest Int.
- The same inputs with a multiple of 1, against the code from before that setting (4d42113). The output was identical.
- A million items in nine distributions, with multiples of 1, 8 and 64, and up to the largest Int of classes and workers. The slowest took 3.1 s to plan, 4.9 s if shuffled, and 2.9 s to resume.
- Six items shuffled 720,000 times each by epoch, by seed and by both, new and resumed twice. All 720 orders came up evenly.
- The README's three examples, and its training loop through 4,000 epochs with random stops and workers.
- Restoring optionals, NaNs, lists and variants, which came back exactly. Changing a Plan from outside doesn't compile.

### For the owner to decide
README.md or NOTES.md names each of these gaps, and each could hurt a user.
1. **A restart that rebuilds a different plan skips and repeats items, with no warning.** Take 100,000 random lengths from 1 to 512, a budget of 4,096, 16 classes, a multiple of 8 and a shuffle, stopped after 431 of 863 steps on 8 workers. Planning again on 4 workers, and then calling `resume(431, 4)`, never ran 12,702 items and ran 35,938 twice. Planning on 8 as the README says, but with the multiple changed to 64, never ran 26,983 and ran 23,797 twice. The README's checkpoint saves the workers, and not the other settings. Should a plan give the caller something to save and check on a restart?
2. **One item can take a whole plan off the multiple, with no warning.** This is the open question in NOTES.md. With a budget of 1,000, one class and a multiple of 64, those 100,000 lengths are padded to 512. Add one of 970, and all are padded to 970, though the ticket says that the lengths "are chosen from the multiples". With four classes, only that item was affected. A multiple above the budget also undoes the classes: lengths 1 to 60, with a budget of 60 and eight classes, have padding 196, but with a multiple of 64 they get the one length 60 and padding 1,770. Should such items be oversized, or such settings be refused?
3. **Workers in lockstep can get different numbers of batches,** which NOTES.md says can hang them. 1,001 items of length 600, with a budget of 1,000 on 8 workers, give worker 0 126 batches and the others 125. A late restart does it too: 16 items of length 5, with a budget of 10 on 2 workers, resumed after 3 steps on 8, leave four workers with none. Is it enough to leave that last step to the caller?
4. **`restore` accepts results in the wrong order if their counts match.** Eight items of length 5, with a budget of 10 on 2 workers, make four pairs. Giving it worker 0's results and then worker 1's, and not in the order of `batches`, returns items 0, 1, 4, 5, 2, 3, 6, 7. Should each list of results come with its batch's index?
