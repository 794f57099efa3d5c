# Reviews

## 2027-01-07, of 51d5eba
**No bug was found.**

### What was tried
All of it ran from a separate program that added the package, as a user would.
- 60,000 random inputs with up to four resumes each, or 179,578 plans, against a model in Python. It checked the least padding among multiples, the budget, the batches' sizes, the steps, the workers' lists and restoring. The inputs had ties, zeros, lengths at the budget, multiples above it, and lengths and settings up to the largest Int.
- The same inputs with a multiple of 1, against the code from before that setting (4d42113). The output was identical.
- A million items in nine distributions, with multiples of 1, 8 and 64, and up to the largest Int of classes and workers. The slowest took 3.1 s to plan, 4.9 s if shuffled, and 2.9 s to resume.
- Six items shuffled 720,000 times each by epoch, by seed and by both, new and resumed twice. All 720 orders came up evenly.
- The README's three examples, and its training loop through 4,000 epochs with random stops and workers.
- Restoring optionals, NaNs, lists and variants, which came back exactly. Changing a Plan from outside doesn't compile.

### For the owner to decide
README.md or NOTES.md names each of these gaps, and each could hurt a user.
1. **A restart that rebuilds a different plan skips and repeats items, with no warning.** Take 100,000 random lengths from 1 to 512, a budget of 4,096, 16 classes, a multiple of 8 and a shuffle, stopped after 431 of 863 steps on 8 workers. Planning again on 4 workers, and then calling `resume(431, 4)`, never ran 12,702 items and ran 35,938 twice. Planning on 8 as the README says, but with the multiple changed to 64, never ran 26,983 and ran 23,797 twice. The README's checkpoint saves the workers, and not the other settings. Should a plan give the caller something to save and check on a restart?
2. **One item can take a whole plan off the multiple, with no warning.** This is the open question in NOTES.md. With a budget of 1,000, one class and a multiple of 64, those 100,000 lengths are padded to 512. Add one of 970, and all are padded to 970, though the ticket says that the lengths "are chosen from the multiples". With four classes, only that item was affected. A multiple above the budget also undoes the classes: lengths 1 to 60, with a budget of 60 and eight classes, have padding 196, but with a multiple of 64 they get the one length 60 and padding 1,770. Should such items be oversized, or such settings be refused?
3. **Workers in lockstep can get different numbers of batches,** which NOTES.md says can hang them. 1,001 items of length 600, with a budget of 1,000 on 8 workers, give worker 0 126 batches and the others 125. A late restart does it too: 16 items of length 5, with a budget of 10 on 2 workers, resumed after 3 steps on 8, leave four workers with none. Is it enough to leave that last step to the caller?
4. **`restore` accepts results in the wrong order if their counts match.** Eight items of length 5, with a budget of 10 on 2 workers, make four pairs. Giving it worker 0's results and then worker 1's, and not in the order of `batches`, returns items 0, 1, 4, 5, 2, 3, 6, 7. Should each list of results come with its batch's index?
