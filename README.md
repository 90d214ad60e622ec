# Meetings in Four Languages

An HTTP service that books interpreters for meetings in German, French, Italian and Romansh.
