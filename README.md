# logcut

Copies a tree of growing logs, and stops in each at a point where no copied record refers to one
that was left out.
