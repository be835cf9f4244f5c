#!/bin/sh
# Adds the library to a new project, as README.md says to, and uses it there. It runs in an empty
# folder.
set -eu

project=$(cd "$(dirname "$0")/.." && pwd)

# Prints one of this project's files, with its imports changed to those of the added package.
as_a_user() {
  sed -E 's#^import (/src|\.)/costing(/costs)?#import shoptime/costs#' "$1"
}

stet new user tool empty
cd user
stet add "$project/src/costing" shoptime/costs

as_a_user "$project/examples/library.stet" > src/main.stet
stet run src/main.stet > total
echo 512.00 | diff - total

# The command builds every part of a sheet, and prints every part of a report and every refusal. So
# if it compiles here, a user can do all of that too.
for file in "$project"/src/*.stet; do
  as_a_user "$file" > "src/$(basename "$file")"
done
sed 's/may run nothing/may read args/' package.stet > limits
mv limits package.stet
stet check
