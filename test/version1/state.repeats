h†P7§÷°ֲ~1‚ûבזT)Ê­«ˆüצ	ף¶’j׃÷;פ¿