<!doctype html>
<html lang="en">
<head>
  <meta charset="utf-8">
  <meta name="viewport" content="width=device-width, initial-scale=1">
  <title>How the Layers Formed</title>
  <meta name="description" content="Arrange silting, digging and erosion on a timeline, and test the story against a trench wall.">
  %SCRIPTS%
  %STYLES%
</head>
<body></body>
</html>
