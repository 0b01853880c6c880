/* A phone has no room for all of someone's buttons on one line. */
.actions { flex-wrap: wrap; max-width: 100% }
