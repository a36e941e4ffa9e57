<!doctype html>
<html lang="en">
<head>
  <meta charset="utf-8">
  <meta name="viewport" content="width=device-width, initial-scale=1">
  <title>When Is Noon</title>
  <meta name="description" content="Ring one bell a day to bring a valley's disagreeing clocks together.">
  %SCRIPTS%
  %STYLES%
</head>
<body></body>
</html>
