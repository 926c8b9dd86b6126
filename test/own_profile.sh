# Sourced by the scripts that start Chromium. It has no #! line, so stet doesn't run it as one.
#
# Stet's tools remove Chromium's profile as soon as they have stopped Chromium, and fail with
# ENOTEMPTY if a helper process is still writing there. So this gives each Chromium another profile,
# in the temporary folder that stet removes after the script.
if chromium=$(command -v "${CHROME:-chromium}"); then
  CHROME=$(mktemp -d)/chromium || exit
  cat > "$CHROME" <<END
#!/bin/sh
for flag; do
  shift
  case \$flag in --user-data-dir=*) flag="--user-data-dir=\$0-profile-\$\$" ;; esac
  set -- "\$@" "\$flag"
done
exec "$chromium" "\$@"
END
  chmod +x "$CHROME" || exit
  export CHROME
fi
