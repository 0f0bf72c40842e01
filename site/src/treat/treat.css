/* The marks come first here, so the paths are fainter than in the open hall. */
.path { opacity: 0.55 }

.own-place { display: block }
