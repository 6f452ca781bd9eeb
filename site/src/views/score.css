p { margin: 0; }
.figure { font-size: 1.25rem; line-height: 1.1; }
.figure strong { font-size: 3.6rem; font-weight: 400; letter-spacing: -0.02em; }
