/* A long name mustn't cut off the count of fields. */
.crews span, .crews small { white-space: normal; overflow-wrap: break-word }
