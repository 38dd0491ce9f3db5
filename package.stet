stet 55 sha384:26ddffcae810c9e652173bd82c143449b901fbec22662ef3d37be99e9c436ea6b13803723d2f2c6d0cbd96cded67af8a

folder src/model trusted
folder src/script trusted
folder src/runner trusted
folder src/shrinker trusted

limits src/main.stet
  // It only edits $TMPDIR or /tmp, --dir, --out and failures. But any of those may be a link inside
  // another, and a link can't lead out of a place that's listed.
  may edit anything
  // Only --helper is run, but a narrower line refuses a helper that was built in /tmp or in --dir.
  may run anything
  only src/helpers may use programs
