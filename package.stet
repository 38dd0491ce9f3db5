stet 55 sha384:26ddffcae810c9e652173bd82c143449b901fbec22662ef3d37be99e9c436ea6b13803723d2f2c6d0cbd96cded67af8a

folder src/model trusted
folder src/script trusted
folder src/runner trusted
folder src/shrinker trusted

limits src/main.stet
  may read args
  may edit $TMPDIR, /tmp, $--dir, $--out, failures
  // Only --helper is run, but a narrower line refuses a helper that was built in /tmp or in --dir.
  may run anything
  only src/helpers may use programs
