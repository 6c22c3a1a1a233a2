# driveset

Brings a motor drive's console settings to the values approved in a file, in an order that keeps their limits.
