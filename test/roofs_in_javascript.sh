#!/bin/sh
# Players get the generator as JavaScript, which has to make the same puzzles as native code does.
exec stet test --js site/src/rules/generator.tests
