# Sourced by the scripts that try the package as its users do. It moves to a new, empty program that
# has added the package, and leaves the package's own folder in $package.
package=$(pwd)
folder=$(mktemp -d)
trap 'rm -r "$folder"' EXIT

cd "$folder"
mkdir src
cp "$package/package.stet" .
stet add "$package" ops/window_gate
