stet 55 sha384:26ddffcae810c9e652173bd82c143449b901fbec22662ef3d37be99e9c436ea6b13803723d2f2c6d0cbd96cded67af8a

// It only starts the clipboard's program. That needs a `may read` line, though it reads no file.
limits src/main.stet
  may read /dev/null
  may run /usr/bin/pbcopy *, wl-copy *, xclip *, xsel *
  only src/main may use user.any_copy
