textarea { min-height: 10rem; max-height: 40dvh }
.link { justify-self: start; align-self: start }
