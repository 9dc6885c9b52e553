# Sourced by the scripts here. Starts the example's services, and stops them when the script ends.
example=$(dirname "$0")/../example
export SATELLITE_URL="$URL" GAUGE_URL="$URL"

mkfifo ready
python3 "$example/services.py" "$PORT" > ready &
services=$!
trap 'kill $services' EXIT
read -r _ < ready
