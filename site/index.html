<!doctype html>
<html lang="en">
<head>
  <meta charset="utf-8">
  <meta name="viewport" content="width=device-width, initial-scale=1">
  <title>The Clockwork Ibex</title>
  <meta name="description" content="Pin rods into a leg whose hoof traces just the right loop to climb a cliff.">
  %SCRIPTS%
  %STYLES%
</head>
<body></body>
</html>
