/* A list cuts its lines short, and these have to be read to the end. */
.earlier span, .earlier small { white-space: normal; overflow-wrap: break-word }
