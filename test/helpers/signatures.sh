# Prints the public declarations of the package in this folder, as the compiler lists them. A
# module's list takes in all of its parts, in whatever folder they are.
list_signatures() {
  for module in *.stet; do
    if [ "$module" != package.stet ] && ! grep -q '^part of ' "$module"; then
      stet doc "$module" --quiet
    fi
  done
}
