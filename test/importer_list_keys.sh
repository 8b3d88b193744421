#!/bin/sh
# A program's own claim doesn't stop its release, when its keys are lists of text.
. test/helpers/user.sh

release_with_keys "$with_claim" 'List<Text>' '["a"]' '["a", "z"]' '["b"]'
