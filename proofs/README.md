# Changing a proof safely

**A proof can pass here and fail in a program that imports the package.** The prover searches afresh for each type of key and level, and gives up when a search gets too long. An importer repeats the proofs for its own types, without those that are saved in found/. So a proof that only just passes here can stop someone's release.

That's why some steps are only there for importers. Most of them spell out a fact about `<` or `==` that the prover finds at once for a number, but not for a pair of floats or a list. They look needless, and not all of them have a comment.

## After any change to a proof, a claim or the code under one
1. While you work, prove one function at a time with `stet prove NAME`. If a proof needs `--thorough`, add a step or a lemma to shorten it.
2. Name a new law in `use_every_law`, in proved.stet, and make a new call in `use_every_call`, in types.stet. Otherwise it's proved only for Ints, and nothing fails.
3. Run `stet prove --prune` on committed code, and treat its diff as suggestions. It only knows this project's types, so it also deletes steps that importers need. Take a deletion only if the checks below still pass and are no slower. A step that has a comment is never pruned.
4. Run the checks below from the package's folder. The gate doesn't run the scripts in slow/, which release a program for each type that README.md lists. Use an empty cache, since yours can keep a proof that a new search wouldn't find. All of this takes 10 to 20 minutes.

   ```sh
   export STET_CACHE=$(mktemp -d)
   stet prove --thorough
   stet test --thorough --scripts --script-env STET_CACHE
   slow/importer_every_call.sh
   slow/importer_records_and_lists.sh
   ```
5. Commit what the prover added to found/ or removed from it.
