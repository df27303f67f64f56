Ä[(	Þ½@{Þ;ES™àØR\cáø\ö>‚.•§fËˆRBfJ