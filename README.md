# Legal Aid Fee Claims

An HTTP service on Postgres that matches a legal aid office's recorded work to funding approvals,
and decides whether each case earns a fixed fee or is paid by the hour.
