#!/bin/sh
# Tests the built program, $PROGRAM. It runs in an empty folder.
set -e

echo '{"booking": "SGN1", "products": {}, "sets": []}' > shipment.json
test "$("$PROGRAM" shipment.json)" = "Booking SGN1: 0 sets"
