/* A list cuts its lines short, and these have to be read to the end. */
.owed span { white-space: normal; overflow-wrap: break-word }
