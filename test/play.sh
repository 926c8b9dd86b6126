#!/bin/sh
# Starts the built server, opens its first screen in Chromium, and saves a picture in tmp/frames.png.
# It fails on a 500, or if the page is blank, or logs or throws an error.
# It's skipped if Chromium doesn't start. To have it fail instead, as in CI, remove --skip-without-chromium.
cd "$(dirname "$0")/.." || exit

# screenshots.mjs removes Chromium's profile as soon as it has stopped Chromium, and fails with
# ENOTEMPTY if a helper process is still writing there. So this gives Chromium another profile, in
# the temporary folder that stet removes after the script.
if REAL_CHROME=$(command -v "${CHROME:-chromium}"); then
  CHROME=$(mktemp -d)/chromium || exit
  cat > "$CHROME" <<'END'
#!/bin/sh
for flag; do
  shift
  case $flag in --user-data-dir=*) flag="--user-data-dir=$0-profile" ;; esac
  set -- "$@" "$flag"
done
exec "$REAL_CHROME" "$@"
END
  chmod +x "$CHROME" || exit
  export CHROME REAL_CHROME
fi

exec node "$STET_ROOT/web/browser/screenshots.mjs" --skip-without-chromium "$PROGRAM" tmp/frames.png
