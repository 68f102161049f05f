<!doctype html>
<html lang="en">
<head>
  <meta charset="utf-8">
  <meta name="viewport" content="width=device-width, initial-scale=1">
  <meta name="description" content="Drag humming beads across a landscape of roughness, reshape their overtones, and play the valleys as a scale.">
  <meta name="theme-color" content="#0d0f1c">
  <link rel="icon" href="icon.svg" type="image/svg+xml">
  <title>Notes Like Magnets</title>
  %SCRIPTS%
  %STYLES%
</head>
<body></body>
</html>
