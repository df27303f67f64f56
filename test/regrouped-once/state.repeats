3“!¹‚‡—
2‘<9`©tÈjfc×br
êLh#O¯bT